// The values from which tests generate games, and the moments at which to disturb them.
import ./arena { Encoder }

pub type Length = Int where 2 <= it <= 6
pub type Offset = Int where 0 <= it <= 3
pub type Position = Int where 0 <= it <= 9
pub type Positions = List<Position> where it.size <= 5
pub type Mark = cue_out | cue_out_for(Length) | cue_in
pub type Marks = List<(Position, Mark)> where it.size <= 3

pub type Opening = Int where 0 <= it <= 30  // seconds into the game
pub type Lasting = Int where 1 <= it <= 20  // seconds

pub type Tenths = Int where 0 <= it <= 60    // tenths of a second
pub type ListDelay = Int where 0 <= it <= 3  // seconds

// An encoder's quirks. Each position counts its segments.
pub data Quirks { segment_length: Length, first_start: Offset, broken: Positions, marks: Marks }

fn Quirks.start_of(self, position: Position) -> Int { @first_start + position * @segment_length }

pub fn Quirks.encoder(self) -> Encoder {
  Encoder {
    segment_length: @segment_length,
    first_start: @first_start,
    window: 20,
    broken: @broken.map(position => @start_of(position)),
    marks: @marks.map(((position, mark)) => (@start_of(position), mark.tag())),
  }
}

// Its third segment begins a break, whatever other marks it has.
pub fn Quirks.encoder_with_break(self) -> Encoder {
  var encoder = @encoder()
  encoder.marks.push((@start_of(2), "CUE-OUT:12"))
  encoder
}

fn Mark.tag(self) -> Text {
  match self {
    :cue_out => "CUE-OUT"
    :cue_out_for(length) => "CUE-OUT:{2 * length}"
    :cue_in => "CUE-IN"
  }
}
