// Everything that's on the stage in one frame.
import browser
import ../rules/layout { Extent }
import ../rules/round { Round }
import ./cargo { paint_load }
import ./pen { Pen }
import ./train { paint_track, paint_tunnel, paint_wagons }
import ./wall { paint_wall }

pub data Scene { round: Round }

pub fn Scene.paint(self, pen: Pen) {
  (load, passage) = (@round.load, @round.passage)
  paint_tunnel(pen)
  paint_track(pen, 0)
  paint_wagons(pen, passage.position(), 0)
  paint_load(pen, load, Extent.centered(load.length, offset: passage.position()))
  paint_wall(pen, passage.plan.gap, 0, @round.phase != :waiting)
}
