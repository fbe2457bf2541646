// The tunnel's near wall. It's painted over the train, and is solid everywhere but in the crack.
import browser
import ../rules/layout { Spot, crack_top, middle, wall_foot, width }
import ../rules/passage { Gap }
import ./pen { Pen, box, disc, glow, isolated, line, speckle, trace_line }

const brick_width = 72
const brick_height = 29.0
const beam_height = 14.0
const crack_foot = wall_foot - beam_height
const shadow = "#0a0b11"

// `camera` is how far the view has moved to the right of the crack.
pub fn paint_wall(pen: Pen, gap: Gap, camera: Int, is_signal_clear: Bool) {
  crack_x = middle - F64(camera)
  isolated(pen, () => {
    pen.begin_path()
    pen.rect(0, 0, width, wall_foot)
    pen.rect(crack_x + F64(gap.left_edge()), crack_top, gap.columns, crack_foot - crack_top)
    pen.clip(:evenodd)
    paint_bricks(pen, camera, wall_foot)
    paint_broken_edges(pen, crack_x, F64(gap.columns) / 2.0)
    glow(pen, "255 180 90", 0.16, crack_x, 270.0, 300.0)
    paint_beam(pen, camera)
    paint_signal(pen, crack_x + 130.0, is_signal_clear)
  })
}

pub fn paint_bricks(pen: Pen, camera: Int, foot: F64) {
  box(pen, "#10131c", 0.0, 0.0, width, foot)
  first = camera.floor_div(brick_width) - 1
  for row in 0..=(foot / brick_height).to_int_clamped() {
    for brick in first..first + 16 {
      x = F64(brick * brick_width + row % 2 * brick_width / 2 - camera)
      color = "hsl({215.0 + 25.0 * speckle(row, brick)} 19% {13.5 + 5.0 * speckle(brick, row)}%)"
      box(pen, color, x, F64(row) * brick_height + 1.0, F64(brick_width) - 3.0, brick_height - 3.0)
    }
  }
}

// The bricks have crumbled unevenly around the crack, though the gap itself is a straight strip.
fn paint_broken_edges(pen: Pen, x: F64, half_gap: F64) {
  for side in [-1, 1] {
    edge = List.filled_by(20, i => Spot {
      x: x + F64(side) * (half_gap + 4.0 + 15.0 * speckle(i, side)),
      y: crack_top - 6.0 + 22.0 * F64(i),
    })

    pen.begin_path()
    trace_line(pen, edge)
    pen.line_to(x, wall_foot)
    pen.line_to(x, crack_top - 26.0)
    pen.fill_style = shadow
    pen.fill()
    for i in [2, 7, 11, 16] { paint_fracture(pen, edge[i + side], F64(side), i + side) }
  }

  line(
    pen,
    shadow,
    3.0,
    [(0.0, 40.0), (-9.0, 24.0), (5.0, 13.0), (-3.0, 0.0)].map(((dx, y)) => Spot { x: x + dx, y }),
  )
}

fn paint_fracture(pen: Pen, from: Spot, side: F64, seed: Int) {
  spots = List.filled_by(5, i => Spot {
    x: from.x + side * F64(i) * (8.0 + 12.0 * speckle(seed, 9)),
    y: from.y + F64(i) * 16.0 * (speckle(seed, i) - 0.6),
  })

  line(pen, shadow, 2.0, spots)
}

fn paint_beam(pen: Pen, camera: Int) {
  box(pen, "#2c303c", 0.0, crack_foot, width, beam_height)
  box(pen, "#4a5063", 0.0, crack_foot, width, 2.0)
  for rivet in 0..26 {
    disc(pen, "#14161e", F64(rivet * 40 - camera.floor_mod(40)), crack_foot + 8.0, 2.2)
  }
}

fn paint_signal(pen: Pen, x: F64, is_clear: Bool) {
  box(pen, shadow, x - 3.0, 0.0, 6.0, 30.0)
  pen.begin_path()
  pen.round_rect(x - 17.0, 24, 34, 64, 17)
  pen.fill()
  (color, y) = if is_clear { ("80 235 150", 71.0) } else { ("255 80 60", 41.0) }
  for lamp_y in [41.0, 71.0] { disc(pen, "#22252f", x, lamp_y, 10.0) }
  glow(pen, color, 0.3, x, y, 64.0)
  disc(pen, "rgb({color})", x, y, 10.0)
}
