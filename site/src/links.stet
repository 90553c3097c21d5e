// The address bar and the clipboard. address.stet has the rules for what an address opens.
import browser
import router
import widgets/toasts
import ./address
import ./copier { Copier }
import ./game

// A browser doesn't load the page again when only what follows the `#` changes. It sends this event
// even if the link that's typed is the one that was there, when it sends no "hashchange".
task follow_address {
  loop {
    if address.is_refused(Window.address()) {
      toasts.show("That link doesn't open a fair.", kind: :error, duration: 10s)
    }

    await Window.wait_for(["popstate"])
    if address.opening_at(Window.address()) is not none { Nav.reload() }
  }
}

// What's in the address may be no link, or one that was refused.
pub action copy_link() {
  skip if running

  if await Copier.write(address.with_opening(window.location.href, game.session.opening))
      is :copied {
    toasts.show("The link is copied.", kind: :success)
  } else {
    toasts.show("The link couldn't be copied.", kind: :error)
  }
}

// This adds a step to the history, so Back goes to the fair that the drawing replaced.
pub fn put_drawing_in_address() {
  if game.session.opening is :drawn(drawing) { router.step("#{drawing.link()}") }
}
