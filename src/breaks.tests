import ./playlist
import ./samples { add_segment, drawn, seconds }

fn found(main: Str, backup: Str = "") -> List<Span> { find(drawn(main, backup)).spans }

test "a break runs from its mark to the return to play" {
  expect found("S-S-S-").is_empty()
  expect found("S-o-S-S-i-S-") == [seconds(2, 8)]
  expect found("o-o-i-S-o-i-") == [seconds(0, 4), seconds(8, 10)]
  expect found("S-S-i-").is_empty()
}

test "a break ends when its stated time is up, or at an earlier return" {
  expect found("S-4-S-S-S-") == [seconds(2, 6)]
  expect found("S-8-S-i-S-") == [seconds(2, 6)]
  expect found("S-6-o-S-S-S-") == [seconds(2, 8)]
  expect found("S-4-6-S-S-S-") == [seconds(2, 10)]
}

test "an unmarked segment that has some play in it isn't part of a break" {
  expect found("S-5-S-S-S-") == [seconds(2, 6)]
}

test "a break may run a few frames over" {
  var known = Catalog {}
  for i in 0..7 {
    cue = if i == 0 { playlist.Cue.in_break(30_000) } else { :unmarked }
    add_segment(edit known, :main, Span { start: i * 6006, end: (i + 1) * 6006 }, cue, false)
  }

  expect find(known).spans == [Span { start: 0, end: 30_030 }]
}

test "either server can mark a break, and either can end it" {
  expect found("S-S-S-S-", "S-o-i-S-") == [seconds(2, 4)]
  expect found("S-o-S-S-S-", "S-o-S-i-S-") == [seconds(2, 6)]
}

test "a return to play that was missed doesn't cost the rest of the game" {
  expect found("o-S-  S-S-") == [seconds(0, 4)]
  expect found("o-S-  o-S-") == [seconds(0, 4), seconds(6, 10)]
  expect found("o-{"S-".repeat(200)}") == [seconds(0, 300)]
  expect found("o-".repeat(200)) == [seconds(0, 400)]
}
