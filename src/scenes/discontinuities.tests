// Warning a player of a server's own discontinuities.
import server/scenarios { Behavior, Peers, run_command, set_peer_behavior }
import ../main { at_the_game }
import ../stage/arena { Arena, dated_segment }
import ../stage/commands { arguments }
import ../stage/results { audit, played_discontinuities }

with scenarios
with Peers = Arena {}

test "a player is warned of a server's own discontinuity, though no time was lost" {
  at_the_game(() => {
    Peers.length = 18
    Peers.main.marks = [(6, "DISCONTINUITY"), (6, "PROGRAM-DATE-TIME:2027-03-01T09:00:06Z")]
    expect run_command(arguments()).exit_code == 0
    expect audit() == "main 0-18"
    expect played_discontinuities() == [false, true, false]
  })
}

// An empty segment has no length, and an overlapping one repeats the 3 seconds before it.
type Shape = whole | empty | overlapping
type Shapes = List<(Shape, Bool)> where it.size <= 6

test "a player is warned just where the server had a discontinuity since the last segment" (
  shapes: Shapes,
) {
  set_time_limit(120s)
  var body = "#EXTM3U\n{dated_segment(0, 6, "first.ts")}", reached = 6
  var expected: List<Bool> = [false], is_due = false
  for at, (shape, has_discontinuity) in shapes {
    if has_discontinuity { body.add("#EXT-X-DISCONTINUITY\n") }
    is_due = is_due or has_discontinuity
    match shape {
      :empty => body.add(dated_segment(reached, 0, "{at}.ts"))
      :overlapping => body.add(dated_segment(reached - 3, 3, "{at}.ts"))
      :whole => {
        body.add(dated_segment(reached, 6, "{at}.ts"))
        reached += 6
        expected.push(replace(edit is_due, false))
      }
    }
  }

  at_the_game(() => {
    command = arguments()
    for name in ["main", "backup"] {
      set_peer_behavior(name, Behavior { response: :status(200), body: "{body}#EXT-X-ENDLIST\n" })
    }

    expect run_command(command).exit_code == 0
    expect played_discontinuities() == expected
  })
}
