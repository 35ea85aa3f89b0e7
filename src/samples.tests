// Catalogs for tests.
import ./catalog { Catalog, Source }
import ./playlist { Cue, Item }
import ./spans { Span }
import ./window { Window }

pub fn seconds(start: Int, end: Int) -> Span { Span { start: start * 1000, end: end * 1000 } }

pub fn window_of(from: Int?, until: Int?) -> Window {
  Window { from: from.map(second => second * 1000), until: until.map(second => second * 1000) }
}

pub fn keeping_breaks(window: Window = Window {}) -> Window {
  Window { ..window, keeps_breaks: true }
}

pub fn add_segment(edit known: Catalog, source: Source, span: Span, cue: Cue, is_saved: Bool) {
  placed = known.add(source, Item { span, address: "a.ts", cue }) else panic("it's a new segment")
  known.track(source).set_saved(placed, is_saved)
}

// Builds a catalog from a drawing of each track, in which a character is a second. A segment is a
// letter and any dashes after it, and a space is time that wasn't listed. The letters are:
//
//     S  saved          o  marks a break of unknown length     i  marks the return to play
//     x  not saved      3  marks a break of 3 seconds, and so on
//
// A segment with a mark is saved too, so that only the mark can keep it out of a recording.
pub fn drawn(main: Str, backup: Str) -> Catalog {
  var known = Catalog {}
  for source in Source.all {
    drawing = if source is :main { main } else { backup }
    for start, letter in drawing.bytes {
      if letter is ' ' | '-' { continue }
      cue: Cue = match letter {
        'o' => :in_break(none)
        'i' => :back_to_play
        '1'..='9' => :in_break(Int(letter - '0') * 1000)
        else => :unmarked
      }

      end = drawing.bytes.skip(start + 1, "-")
      add_segment(edit known, source, seconds(start, end), cue, letter != 'x')
    }
  }

  known
}

// A piece of a drawing, for generated tests.
pub table Stroke | text: Str {
  saved          | "S"
  saved_two      | "S-"
  unsaved        | "x"
  longer         | "-"
  hole           | " "
  break_out      | "o"
  break_two      | "2"
  break_in       | "i"
}

pub type Strokes = List<Stroke> where it.size <= 10

pub fn drawn_by(main: Strokes, backup: Strokes) -> Catalog {
  drawn(main.map(stroke => stroke.text).join(""), backup.map(stroke => stroke.text).join(""))
}

pub type Second = Int where 0 <= it <= 12

// A window for generated tests, which lasts a second more than `extra` if it has both ends.
pub data Edges { from: Second?, extra: Second? }

pub fn Edges.window(self) -> Window {
  window_of(@from, @extra.map(extra => (@from else 0) + extra + 1))
}
