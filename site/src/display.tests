import test_tabs { css, open_blank_tab, open_tab, role, wait }
import ./testing/controls { point_sign }
import ./testing/opening { open_fair }
import ./testing/pixels { color_on_green, is_red, look, shows_sign }
import ./testing/readings { ribbons_left }

test "without WebGPU, the page says so" with test_tabs {
  tab = open_blank_tab()
  tab.visit("/")
  wait(1s)
  expect tab.is_visible("This page needs WebGPU.")
}

test "Hint is disabled without WebGPU, and enabled with it" with test_tabs {
  set_time_limit(6m)
  tab = open_blank_tab(browser: "no GPU")
  tab.visit("/#7")
  wait(1s)
  expect tab.is_visible("This page needs WebGPU.") and tab.is_disabled("Hint")
  expect open_fair().is_enabled("Hint")
}

// While the page waits to hear whether it has a GPU, it shows neither the green nor the notice.
test "at every moment as the GPU comes and goes, Hint is enabled just when the green is shown"
    with test_tabs {
  set_time_limit(6m)
  tab = open_fair()
  always(
    () => tab.is_enabled("Hint") == tab.is_visible(css("#post-0")),
    () => {
      for gap in [1s, 5s] {
        tab.lose_gpu(missing_for: gap)
        wait(500ms)
        expect not tab.is_visible(css("#post-0"))
        wait(gap + 2s)
        tab.click("Hint")
        expect tab.is_visible(css(".post-menu .tried"))
        tab.press("escape")
      }
    },
  )
}

test "the fair goes on as it was after the browser takes its GPU away" with test_tabs {
  set_time_limit(6m)
  tab = open_fair()
  point_sign(tab, "Puppets and Tombola", "Puppets → Tombola")
  tab.lose_gpu(missing_for: 1s)
  wait(4s)
  look(tab)
  expect is_red(color_on_green(tab, -38.0, -31.8)) and shows_sign(tab, 7, 8)
  expect ribbons_left(tab) == "4 ribbons left"
}

test "Draw is disabled without the green, but a drawing can be canceled without it" with test_tabs {
  set_time_limit(6m)
  expect open_tab("/#7", browser: "no GPU").is_disabled("Draw")

  tab = open_fair()
  tab.click("Draw")
  tab.lose_gpu(missing_for: 5s)
  wait(500ms)
  expect tab.is_visible(css(".drawing-badge"))
  tab.click("Cancel")
  expect tab.is_disabled("Draw")
  wait(7s)
  expect tab.is_enabled("Draw") and tab.texts(role(:timer)).size == 1
}
