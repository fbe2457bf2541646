// Everything that's on the stage in one frame.
import browser
import ../rules/layout { Extent, wall_foot }
import ../rules/outline { Outline }
import ../rules/passage { reach }
import ../rules/round { Round }
import ./cargo { paint_load }
import ./chalk { paint_chalk_line, paint_heading, paint_sketch }
import ./comparison { paint_comparison }
import ./pen { Pen, isolated }
import ./train { paint_track, paint_tunnel, paint_wagons }
import ./wall { paint_wall }

// How far each of the stage's movements has got, from 0 to 1. `pan` takes the view from the crack
// to where the wagon stops, `lift` raises the wall, and `fit` stretches the drawing over the load.
pub data Motion { pan: F64 = 0.0, lift: F64 = 0.0, fit: F64 = 0.0 }

pub data Scene { round: Round, drawing: Outline, selected: Int, motion: Motion }

fn eased(progress: F64) -> F64 { progress * progress * (3.0 - 2.0 * progress) }

// `zoom` enlarges what has to be touched, for a small screen.
pub fn Scene.paint(self, pen: Pen, zoom: F64) {
  (load, passage) = (@round.load, @round.passage)
  camera = passage.plan.heading.sign * (F64(reach) * eased(@motion.pan)).to_int_clamped(0, reach)
  paint_tunnel(pen, camera)
  paint_track(pen, camera)
  paint_wagons(pen, passage.position(), camera)
  paint_load(pen, load, Extent.centered(load.length, offset: passage.position() - camera))
  isolated(pen, () => {
    pen.translate(0, -(wall_foot * eased(@motion.lift)).round())
    paint_wall(pen, passage.plan.gap, camera, @round.phase != :waiting)
  })

  isolated(pen, () => @paint_chalk(pen, zoom))
}

fn Scene.paint_chalk(self, pen: Pen, zoom: F64) {
  match @round.phase {
    :waiting | :passing => {}
    :drawing => {
      pen.global_alpha = @motion.pan * @motion.pan
      paint_heading(pen, @round.passage.plan.heading)
      paint_sketch(pen, @drawing, @selected, zoom)
    }
    :comparing if @motion.lift < 1.0 =>
      paint_chalk_line(pen, @drawing.shape, Extent.centered(@drawing.length))
    :comparing => paint_comparison(pen, @round.load, @drawing, eased(@motion.fit))
  }
}
