import shading { vec2 }

const anywhere = vec2(0, 0)
const all_hands: List<Hand> = [:mouse, :contact(2), :contact(3), :keyboard]

type HandNumber = Int where 0 <= it < 4
type Motion = press(Stall?) | move(Stall?) | release

test "there's a gust just while some hand holds a heap, and it's at a heap that's held" (
  motions: List<(HandNumber, Motion)>,
) {
  var hands = Hands(), is_down = [false; 4], over = List<Stall?>.filled(4, none)
  for (number, motion) in motions {
    hand = all_hands[number]
    match motion {
      :press(heap) => {
        hands.press(hand, anywhere, heap)
        (is_down[number], over[number]) = (true, heap)
      }
      :move(heap) => {
        hands.move(hand, anywhere, heap)
        over[number] = heap
      }
      :release => {
        hands.release(hand)
        is_down[number] = false
      }
    }

    held = [0, 1, 2, 3].filter(k => is_down[k]).filter_map(k => over[k])
    if hands.gust() is some(stall) { expect held.has(stall) } else { expect held.is_empty() }
  }
}

test "the heap that was pressed last has the gust, and gives it back when it's let go" {
  var hands = Hands()
  for stall, hand in all_hands[..3] { hands.press(hand, anywhere, stall) }
  hands.release(all_hands[0])
  hands.move(all_hands[1], anywhere, 7)
  expect hands.gust() == 2

  hands.release(all_hands[2])
  expect hands.gust() == 7
}

test "the picture is stirred where a hand last moved, and harder if that hand is down" {
  (here, there) = (vec2(1, 2), vec2(3, 4))
  var hands = Hands()
  hands.press(:contact(2), here, none)
  expect hands.touch == Touch { at: here, is_pressed: true }

  hands.move(:mouse, there, none)
  expect hands.touch == Touch { at: there, is_pressed: false }

  hands.move(:contact(2), there, none)
  expect hands.touch == Touch { at: there, is_pressed: true }

  hands.release(:contact(2))
  expect hands.touch is none
}
