// A load is four props in a row on one plinth, and together they make a single shape.
import json { Json }
import random { Rng }
import ./humps { has_no_false_tops, is_no_false_top, parts_have_no_false_tops }
import ./outline { Length, Outline }
import ./props { Prop }
import ./shape { Along, Point, Shape, is_on_line, points_ascend, span, tallest }

part proofs/load

pub const part_count = 4

// The props stand on a plinth of this height, so every column of a load has something in it.
pub const plinth = 44

// A load's parts have one of these heights each, which keeps any two from looking alike.
const rises = [80, 125, 170, greatest_rise]
pub const greatest_rise = 215

pub type Share = Int where 4 <= it <= 6
pub type Rise = Int where 1 <= it <= tallest - plinth

// A part's width is its share of all the parts' shares, and its rise is its height over the plinth.
pub data Part { prop: Prop, share: Share, rise: Rise, is_flipped: Bool = false }
pub Part is Json

pub data Load { parts: List<Part>, length: Length } where parts.size == part_count
pub Load is Json

// Whether the parts have one of those heights each, as in every load that a shift sends.
pub spec fn is_varied(parts: [Part]) -> Bool {
  parts.size == part_count
    and (every part in parts { rises.has(part.rise) })
    and every later in 0..part_count {
      every earlier in 0..later { parts[earlier].rise != parts[later].rise }
    }
}

pub fn Load.drawn_from(edit rng: Rng, length: Length) -> Load {
  claim is_varied(result.parts)

  props = rng.sample(Prop.all, part_count)
  heights = rng.sample(rises, part_count)
  var parts = List<Part>()
  for i, prop in props {
    parts.push(Part {
      prop,
      share: 4 + rng.below(3),
      rise: heights[i],
      is_flipped: rng.chance(0.5),
    })
  }

  Load { parts, length }
}

pub fn Load.outline(self) -> Outline { Outline { shape: shape_of(@parts), length: @length } }

pub fn Part.flipped(self) -> Part { Part { ..self, is_flipped: not @is_flipped } }

// The step at which this many of the parts have ended.
pub spec fn edge(parts: [Part], count: Int) -> Int {
  opaque
  span * parts[..count].sum(part => part.share) / parts.sum(part => part.share)
}

// The steps at which one of the parts begins and ends.
pub fn bounds_of(parts: [Part], index: Size) -> (Int, Int) {
  claim result == (edge(parts, index), edge(parts, index + 1))

  whole = parts.sum(part => part.share)
  before = parts[..index].sum(part => part.share)
  (span * before / whole, span * (before + parts[index].share) / whole)
}

// Whether the points leave the plinth at one step, reach this rise, and are back on the plinth at
// another step and not before.
pub spec fn has_part(points: [Point], rise: Int, from: Int, to: Int) -> Bool {
  (any point in points { point.along == from and point.height == plinth })
    and (any point in points { point.along == to and point.height == plinth })
    and (any point in points { from <= point.along <= to and point.height == plinth + rise })
    and every point in points {
      if from < point.along < to { rise * 24 / 100 <= point.height - plinth <= rise }
    }
}

pub spec fn has_parts(shape: Shape, parts: [Part]) -> Bool {
  every i, part in parts {
    has_part(shape.points, part.rise, edge(parts, i), edge(parts, i + 1))
  }
}

pub fn shape_of(parts: [Part]) -> Shape {
  claim if parts.size == part_count { has_parts(result, parts) }
  claim if parts.size == part_count { parts_have_no_false_tops(result, parts) }

  var points: List<Point> = [Point { along: 0, height: plinth }]
  for i, part in parts {
    invariant if parts.size == part_count {
      (any point in points { point.along == edge(parts, i) and point.height == plinth })
        and (every point in points { point.along <= edge(parts, i) })
        and every done in 0..i {
          has_part(points, parts[done].rise, edge(parts, done), edge(parts, done + 1))
        }
    }

    invariant if parts.size == part_count {
      every done in 0..i {
        has_no_false_tops(points, parts[done].rise, edge(parts, done), edge(parts, done + 1))
      }
    }

    (from, to) = bounds_of(parts, i)
    points.append(part.points_between(from, to))
    points.push(Point { along: to, height: plinth })
  }

  Shape.of(points) else panic("a prop's corners run from left to right")
}

fn Part.points_between(self, from: Int, to: Int) -> List<Point> {
  claim every point in result {
    if from <= to { from <= point.along <= to }
  }

  claim every point in result { plinth + @rise * 24 / 100 <= point.height <= plinth + @rise }
  claim any point in result { point.height == plinth + @rise }
  claim every at in 0..result.size { is_no_false_top(result, at, @rise) }

  points = @prop.corners().map(((across, up)) => {
    inset = (to - from) * across / 100
    Point {
      along: if @is_flipped { to - inset } else { from + inset },
      height: plinth + @rise * up / 100,
    }
  })

  if @is_flipped { points.reversed() } else { points }
}
