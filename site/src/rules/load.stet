// A load is four props in a row on one plinth, and together they make a single shape.
import json { Json }
import random { Rng }
import ./outline { Length, Outline }
import ./props { Prop }
import ./shape { Point, Shape, span, tallest }

pub const part_count = 4

// The props stand on a plinth of this height, so every column of a load has something in it.
pub const plinth = 44

// A load's parts have one of these heights each, which keeps any two from looking alike.
const rises = [80, 125, 170, 215]

pub type Share = Int where 4 <= it <= 6
pub type Rise = Int where 1 <= it <= tallest - plinth

// A part's width is its share of all the parts' shares, and its rise is its height over the plinth.
pub data Part { prop: Prop, share: Share, rise: Rise, is_flipped: Bool = false }
pub Part is Json

pub data Load { parts: List<Part>, length: Length } where parts.size == part_count
pub Load is Json

pub fn Load.drawn_from(edit rng: Rng, length: Length) -> Load {
  props = rng.sample(Prop.all, part_count)
  heights = rng.sample(rises, part_count)
  var parts = List<Part>()
  for i, prop in props {
    parts.push(Part {
      prop,
      share: 4 + rng.below(3),
      rise: heights[i],
      is_flipped: rng.chance(0.5),
    })
  }

  Load { parts, length }
}

pub fn Load.outline(self) -> Outline { Outline { shape: shape_of(@parts), length: @length } }

pub fn Part.flipped(self) -> Part { Part { ..self, is_flipped: not @is_flipped } }

// The steps at which one of the parts begins and ends.
pub fn bounds_of(parts: [Part], index: Size) -> (Int, Int) {
  whole = parts.sum(part => part.share)
  before = parts[..index].sum(part => part.share)
  (span * before / whole, span * (before + parts[index].share) / whole)
}

pub fn shape_of(parts: [Part]) -> Shape {
  var points: List<Point> = [Point { along: 0, height: plinth }]
  for i, part in parts {
    (from, to) = bounds_of(parts, i)
    points.append(part.points_between(from, to))
    points.push(Point { along: to, height: plinth })
  }

  Shape.of(points) else panic("a prop's corners run from left to right")
}

fn Part.points_between(self, from: Int, to: Int) -> List<Point> {
  points = @prop.corners().map(((across, up)) => {
    inset = (to - from) * across / 100
    Point {
      along: if @is_flipped { to - inset } else { from + inset },
      height: plinth + @rise * up / 100,
    }
  })

  if @is_flipped { points.reversed() } else { points }
}
