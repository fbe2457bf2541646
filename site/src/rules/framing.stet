// How the stage frames the scene. A close-up enlarges the wall, and the stage grows by as much as
// the wall does. The opening under it stays as it is, since enlarged wheels would often all be out
// of view.
import ./layout { view_height, wall_height }
import ./wheels { view_width }

const opening_height = view_height - wall_height
const tallest_wall = 3 * wall_height

// `wall` is how many of the stage's rows the wall covers.
pub type Framing { pub readonly wall: Int }
  claim wall_height <= @wall <= 3 * wall_height

pub fn Framing.usual() -> Framing {
  claim result.wall == wall_height and result.height() == view_height

  Framing { wall: wall_height }
}

// The close-up for a stage and a window of these sizes, in the page's pixels.
pub fn Framing.close_up(stage_width: Size, window_height: Size) -> Framing {
  // The wall is three times as large if that fits, and otherwise one more row wouldn't.
  claim result.wall == 3 * wall_height or not fits(result.height() + 1, stage_width, window_height)

  // A close-up never pushes the wheels or the top of the crack out of a window that had room.
  claim if fits(view_height, stage_width, window_height) {
    fits(result.height(), stage_width, window_height)
  }

  room = window_height * view_width
  if (tallest_wall + opening_height) * stage_width <= room { return Framing { wall: tallest_wall } }

  Framing { wall: max(room / stage_width - opening_height, wall_height) }
}

// Whether a stage with this many rows is no taller than the window.
spec fn fits(rows: Int, stage_width: Int, window_height: Int) -> Bool {
  rows * stage_width <= window_height * view_width
}

// The stage's height in rows.
pub fn Framing.height(self) -> Int {
  // However large the wall is, the wheels have all of their opening.
  claim result - @wall == view_height - wall_height

  @wall + opening_height
}

pub fn Framing.is_close_up(self) -> Bool { @wall > wall_height }

// How many times as large as usual the wall is, in both width and height.
pub fn Framing.enlargement(self) -> F64 { F64(@wall) / F64(wall_height) }
