// An outline is a shape drawn at some length. The two are kept apart, so that they can be changed
// and scored apart.
import json { Json }
import ./load { plinth }
import ./shape { Point, Shape, span }

// Lengths are in columns, and a column is a centimeter wide.
pub const shortest = 160
pub const longest = 880

pub type Length = Int where shortest <= it <= longest

pub data Outline { shape: Shape, length: Length }
pub Outline is Json

const blank_points = 9
const blank_length = 560

// Every drawing starts as a bare plinth of the average load's length, which gives nothing away and
// leans toward neither a squeeze nor a stretch.
pub fn Outline.blank() -> Outline {
  points = List.filled_by(blank_points, i => Point {
    along: i * span / (blank_points - 1),
    height: plinth,
  })

  Outline {
    shape: Shape.of(points) else panic("the points are evenly spaced"),
    length: blank_length,
  }
}

pub fn Outline.stretch_to(edit self, length: Int) {
  claim identical(@shape, old @shape)
  claim if shortest <= length <= longest { @length == length }

  @length = length.clamp(shortest, longest)
}

pub fn meters(centimeters: Int) -> Text {
  "{centimeters / 100}.{(centimeters % 100).zero_pad(2)} m"
}

expect meters(405) == "4.05 m"
