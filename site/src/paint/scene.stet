// Everything that's on the stage in one frame of a round.
import browser
import ../rules/framing { Framing }
import ../rules/layout { Extent, height, middle, wall_foot, width }
import ../rules/load { Load }
import ../rules/outline { Outline }
import ../rules/passage { reach }
import ../rules/round { Round }
import ./cargo { paint_load }
import ./chalk { paint_chalk_line, paint_heading, paint_sketch }
import ./comparison { paint_comparison }
import ./motion { Motion, eased }
import ./pen { Pen, isolated }
import ./train { paint_track, paint_tunnel, paint_wagons }
import ./wall { paint_wall }

pub data Scene { round: Round, drawing: Outline, selected: Int, motion: Motion }

// `zoom` enlarges what has to be touched, for a small screen.
pub fn Scene.paint(self, pen: Pen, zoom: F64) {
  claim paint_wagons(_, @round.passage.position(), _) called

  (load, passage) = (@round.load, @round.passage)
  camera = passage.plan.heading.sign * (F64(reach) * eased(@motion.pan)).to_int_clamped(0, reach)
  paint_train(pen, load, passage.position(), camera)
  isolated(pen, () => {
    pen.translate(0, -(wall_foot * eased(@motion.lift)).round())
    paint_wall(pen, passage.plan.gap, camera, @round.phase != :waiting)
  })

  isolated(pen, () => @paint_chalk(pen, zoom))
}

// The same while the train waits or passes, with the wall enlarged and the crack in its middle.
pub fn Scene.paint_close_up(self, pen: Pen, framing: Framing) {
  claim paint_opening(_, @round.passage.position()) called

  isolated(pen, () => {
    pen.translate(middle, 0)
    pen.scale(framing.enlargement(), framing.enlargement())
    pen.translate(-middle, 0)
    @paint(pen, 1.0)
  })

  isolated(pen, () => {
    pen.translate(0, F64(framing.wall) - wall_foot)
    paint_opening(pen, @round.passage.position())
  })
}

// Just what shows under the wall.
fn paint_opening(pen: Pen, position: Int) {
  claim paint_wagons(_, position, 0) called

  pen.begin_path()
  pen.rect(0, wall_foot, width, height - wall_foot)
  pen.clip()
  paint_tunnel(pen, 0)
  paint_track(pen, 0)
  paint_wagons(pen, position, 0)
}

// All that's behind the wall.
pub fn paint_train(pen: Pen, load: Load, position: Int, camera: Int) {
  paint_tunnel(pen, camera)
  paint_track(pen, camera)
  paint_wagons(pen, position, camera)
  paint_load(pen, load, Extent.centered(load.length, offset: position - camera))
}

fn Scene.paint_chalk(self, pen: Pen, zoom: F64) {
  match @round.phase {
    :waiting | :passing => {}
    :drawing => {
      pen.global_alpha = @motion.pan * @motion.pan
      paint_heading(pen, @round.passage.plan.heading)
      paint_sketch(pen, @drawing, @selected, zoom)
    }
    :comparing if @motion.lift < 1.0 =>
      paint_chalk_line(pen, @drawing.shape, Extent.centered(@drawing.length))
    :comparing => paint_comparison(pen, @round.load, @drawing, eased(@motion.fit))
  }
}
