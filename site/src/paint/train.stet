// The lit tunnel, the track and the wagons.
import browser
import math { tau }
import ../rules/layout { Spot, deck, height, middle, rail, wall_foot, width }
import ../rules/wheels {
  axles, circumference, spoke_pitch, spokes, turn, wagon_pitch, wagons_in_view,
}
import ./pen { Pen, box, disc, isolated, line, ring, speckle, trace_line }

const iron = "#1c1719"
const wheel_radius = F64(circumference) / tau
const axle_y = rail - wheel_radius
const wagon_length = F64(wagon_pitch) - 60.0
const sleeper_pitch = 60
const arch_pitch = 260

// The tunnel's far side is a row of arches. The crack looks at the plain middle of one, so nothing
// shows there but the train.
pub fn paint_tunnel(pen: Pen, camera: Int) {
  light = pen.create_linear_gradient(0, 0, 0, rail)
  light.add_color_stop(0, "#b9642f")
  light.add_color_stop(0.3, "#ffd98e")
  light.add_color_stop(0.75, "#ffcb74")
  light.add_color_stop(0.87, "#a65f2c")
  light.add_color_stop(1, "#6b3c22")
  pen.fill_style = light
  pen.fill_rect(0, 0, width, rail)

  pen.begin_path()
  pen.rect(0, 0, width, rail)
  for arch in -4..=4 {
    pen.round_rect(middle + F64(arch * arch_pitch - camera) - 112.0, 50, 224, rail - 50.0, [
      112, 112, 0, 0,
    ])
  }

  pen.fill_style = "rgb(140 62 24 / 0.2)"
  pen.fill(:evenodd)
}

// `camera` is how far the view has moved to the right of the crack.
pub fn paint_track(pen: Pen, camera: Int) {
  box(pen, "#15141b", 0.0, rail, width, height - rail)
  first = camera.floor_div(sleeper_pitch) - 1
  for sleeper in first..first + 19 {
    x = F64(sleeper * sleeper_pitch - camera)
    box(pen, "#3d2c24", x, rail + 9.0, 30.0, 12.0)
    for stone in 0..4 {
      disc(
        pen,
        "#272530",
        x + 60.0 * speckle(sleeper, stone),
        rail + 27.0 + 18.0 * speckle(stone, sleeper),
        3.5,
      )
    }
  }

  box(pen, "#44414b", 0.0, rail, width, 9.0)
  box(pen, "#e8c79a", 0.0, rail, width, 2.0)
}

// `position` is where the loaded wagon is, from the crack. The others are empty.
pub fn paint_wagons(pen: Pen, position: Int, camera: Int) {
  // The wheels that are painted are the ones that the proofs in rules/wheels are about.
  claim every wagon in wagons_in_view(position - camera) {
    every axle in axles { paint_wheel(_, wagon + axle, _) called }
  }

  claim before paint_wheel(_, _, rolled) { rolled == turn(position) }

  for wagon in wagons_in_view(position - camera) {
    paint_frame(pen, middle + F64(wagon))
    for axle in axles { paint_wheel(pen, wagon + axle, turn(position)) }
  }
}

fn paint_frame(pen: Pen, x: F64) {
  left = x - wagon_length / 2.0
  box(pen, iron, x - F64(wagon_pitch) / 2.0, deck + 44.0, F64(wagon_pitch), 9.0)
  box(pen, iron, left + 12.0, deck + 40.0, wagon_length - 24.0, wall_foot - deck - 44.0)
  box(pen, "#7c2a24", left, deck, wagon_length, 46.0)
  box(pen, "#a8463a", left, deck, wagon_length, 4.0)
  for rivet in 0..=18 {
    disc(pen, "#4e1815", left + 10.0 + 40.0 * F64(rivet), deck + 40.0, 2.0)
  }

  for bogie in [-250.0, 250.0] { paint_bogie(pen, x + bogie) }
}

fn paint_bogie(pen: Pen, x: F64) {
  corners = [
    (-50.0, wall_foot - 6.0),
    (50.0, wall_foot - 6.0),
    (84.0, axle_y - 8.0),
    (60.0, axle_y + 8.0),
    (-60.0, axle_y + 8.0),
    (-84.0, axle_y - 8.0),
  ]
  pen.begin_path()
  trace_line(pen, corners.map(((dx, y)) => Spot { x: x + dx, y }))
  pen.fill_style = "#33262a"
  pen.fill()
}

// `offset` is in columns from the middle of the view. One spoke is painted red, to give the eye
// something to follow.
fn paint_wheel(pen: Pen, offset: Int, rolled: Int) {
  claim paint_spoke.calls.size == spokes
  claim before paint_spoke(_, _, along_rim, _) {
    along_rim == rolled + paint_spoke.calls.size * spoke_pitch
  }

  hub = Spot { x: middle + F64(offset), y: axle_y }
  disc(pen, "#f7e3b8", hub.x, hub.y, wheel_radius - 2.0)
  for spoke in 0..spokes {
    paint_spoke(pen, hub, rolled + spoke * spoke_pitch, spoke == 0)
  }

  ring(pen, iron, 7.0, hub.x, hub.y, wheel_radius - 3.5)
  disc(pen, iron, hub.x, hub.y, 6.5)
}

// `along_rim` is how many columns clockwise from the rim's rightmost point the spoke points.
fn paint_spoke(pen: Pen, hub: Spot, along_rim: Int, is_red: Bool) {
  angle = tau * F64(along_rim) / F64(circumference)
  (color, thickness) = if is_red { ("#d42a1e", 9.0) } else { (iron, 4.0) }
  line(pen, color, thickness, [
    hub,
    hub + Spot { x: angle.cos(), y: angle.sin() } * (wheel_radius - 7.0),
  ])
}
