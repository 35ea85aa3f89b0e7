import ./samples { seconds, window_of }

test "a span that only touches the window has no part in it" {
  window = window_of(10, 20)
  expect window.clip(seconds(4, 10)) is none and window.clip(seconds(20, 26)) is none
  expect window.clip(seconds(4, 11)) == seconds(10, 11)
  expect window.clip(seconds(4, 26)) == seconds(10, 20)
  expect window_of(none, 20).clip(seconds(4, 26)) == seconds(4, 20)
  expect window_of(10, none).clip(seconds(4, 26)) == seconds(10, 26)
}

test "a window may reach the first and the last date there is" {
  breaks = Cover.of([seconds(4, 10)])
  window = each(Window {}, Window { from: time.min_millis, until: time.max_millis })
  expect window.non_play(breaks) == breaks
}
