import ./breaks
import ./samples { Edges, Strokes, drawn, drawn_by, keeping_breaks, seconds }
import ./window { Window }

// Draws the recording, with M for a segment from the main server and B for one from the backup.
fn spliced(main: Str, backup: Str, window: Window = Window {}) -> Text {
  known = drawn(main, backup)
  marked = breaks.find(known)
  var drawing = ""
  for pick in choose(known, window.non_play(marked), window.unwanted(marked)) {
    drawing = drawing.pad_end(pick.span.start / 1000)
    drawing.add(
      (if pick.source is :main { "M" } else { "B" }).pad_end(pick.span.length() / 1000, '-')
    )
  }

  drawing
}

test "the main server is preferred, and the backup fills its holes" {
  expect spliced("S-S-S-", "S-S-S-") == "M-M-M-"
  expect spliced("S-x-S-", "S-S-S-") == "M-B-M-"
  expect spliced("S-  S-", "S-S-S-") == "M-B-M-"
  expect spliced("S-x-S-", "S-x-S-") == "M-  M-"
  expect spliced("", "S-S-") == "B-B-"
  expect spliced("", "") == ""
}

test "a switch goes back to a boundary that both servers have" {
  expect spliced("S--S--S--x--S--S--", "S-S-S-S-S-S-S-S-S-") == "M--M--B-B-B-M--M--"
  expect spliced("S--S--S--", "S-S-S-S-S-S-S-S-S-") == "M--M--B-B-B-B-B-B-"
}

test "a hole stays if the boundaries never agree" {
  expect spliced("S-S-x-S-S-S-", " x-S-S-S-x-") == "M-M-  M-M-M-"
}

test "the backup takes over from a server that has stopped listing, whatever its boundaries" {
  expect spliced("S-S-S-", " x-x-S-S-S-") == "M-M-M- B-B-"
  expect spliced("S-S-", "       S-S-") == "M-M-   B-B-"
}

test "a segment is left out only if all of it is a break" {
  expect spliced("S-o-S-i-", "S-S-S-S-") == "M-    M-"
  expect spliced("S-S-S-S-", "S--o--i-") == "M-M-  M-"
}

test "kept commercials come from the main server, and from the backup where it lacks them" {
  expect spliced("S-4-S-i-", "S-4-S-i-", keeping_breaks()) == "M-M-M-M-"
  expect spliced("S-4-x-i-", "S-4-S-i-", keeping_breaks()) == "M-M-B-M-"
  expect spliced("S-4-x-i-", "S-4-x-i-", keeping_breaks()) == "M-M-  M-"
}

test "the backup's commercials are taken along with its play, but never at the cost of play" {
  expect spliced("S-6-x-x-i-", "S--S--S-S-", keeping_breaks()) == "B--B--B-M-"
  expect spliced("S-6-x-x-i-", "xS-S-S-S--", keeping_breaks()) == "M-M-    M-"
}

test "the backup isn't needed where the main server's stretch is whole" {
  known = drawn("S--S--S--x--o--i--", "S-S-S-S-S-S-S-S-S-")
  expect complete_on_main(known, breaks.find(known)).spans == [seconds(0, 6), seconds(12, 18)]
}

test "the backup is needed until the servers have agreed on a later boundary" {
  known = drawn("S--S--S--", "x-x-x-x-")
  expect complete_on_main(known, breaks.find(known)).spans == [seconds(0, 6)]
}

// ## A slow model, which tries every recording that the rules allow

fn may_follow(known: Catalog, earlier: Pick, later: Pick) -> Bool {
  listed = known.main.segments + known.backup.segments
  for second in earlier.span.end / 1000..=later.span.start / 1000 {
    is_agreed = listed.all(each => not (each.span.start < second * 1000 < each.span.end))
    if earlier.source == later.source or is_agreed { return true }
  }

  false
}

// Returns the most play, and then the most that's wanted in any recording with that much play.
fn most_recorded(known: Catalog, non_play: Cover, unwanted: Cover) -> (Int, Int) {
  var saved = List<Pick>()
  for source in Source.all {
    for segment in known.track(source).segments {
      if segment.is_saved { saved.push(Pick { source, span: segment.span }) }
    }
  }

  // For each segment, this has the most in any recording that ends with it.
  var best = List<(Pick, (Int, Int))>()
  for pick in saved.sorted_by(each => each.span.start) {
    options = best.filter(option => may_follow(known, option.0, pick)).map(option => option.1)
    (play, wanted) = options.max() else (0, 0)
    best.push(
      (
        pick,
        (play + non_play.length_outside(pick.span), wanted + unwanted.length_outside(pick.span)),
      )
    )
  }

  best.map(option => option.1).max() else (0, 0)
}

test "the recording keeps the rules, and none that does has more play, or else more commercials" (
  main: Strokes,
  backup: Strokes,
  edges: Edges,
) {
  known = drawn_by(main, backup)
  window = Window { ..each(Window {}, edges.window()), keeps_breaks: each(false, true) }
  non_play = window.non_play(breaks.find(known))
  unwanted = window.unwanted(breaks.find(known))
  picks = choose(known, non_play, unwanted)
  for i in 1..picks.size { expect may_follow(known, picks[i - 1], picks[i]) }
  expect picks.all(pick => known.track(pick.source).is_saved(pick.span))

  (play, wanted) = most_recorded(known, non_play, unwanted)
  expect picks.sum(pick => non_play.length_outside(pick.span)) == play
  expect picks.sum(pick => unwanted.length_outside(pick.span)) == wanted
}
