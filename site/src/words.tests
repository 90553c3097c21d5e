import ./rivals { Post }

test ordinal {
  1  => "1st"
  2  => "2nd"
  3  => "3rd"
  4  => "4th"
  11 => "11th"
}

test signed {
  1200  => "+1,200"
  -1200 => "−1,200"
}

test "the news tells a sign that goes up from one that comes down" {
  post = Post { id: 0, way: :onward, neighbor: 1 }
  expect event(:moved(Move { rival: 0, taken_down: none, put_up: post, gain: 50 }))
    == "Toffee Apples puts up a sign to Hook-a-Duck (+50)."
  expect event(:moved(Move { rival: 0, taken_down: post, put_up: none, gain: 50 }))
    == "Toffee Apples takes down its sign to Hook-a-Duck (+50)."
}
