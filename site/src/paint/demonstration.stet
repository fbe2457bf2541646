// The first screen's train, whose load shows faintly through the wall to explain the game.
import browser
import ../rules/layout { Extent }
import ../rules/load { Load, Part }
import ../rules/passage { Microseconds, Passage, Plan, reach }
import ./cargo { paint_load }
import ./pen { Pen, isolated, stroke, trace_shape }
import ./scene { paint_train }
import ./wall { paint_wall }

const sample = Load {
  parts: [
    Part { prop: :boot, share: 5, rise: 125, is_flipped: true },
    Part { prop: :cat, share: 6, rise: 170 },
    Part { prop: :rocket, share: 5, rise: 215 },
    Part { prop: :crown, share: 5, rise: 80 },
  ],
  length: 620,
}

pub data Demonstration { passage: Passage }

// It begins with the cat looking through the crack.
pub fn Demonstration.new() -> Demonstration {
  var passage = Passage(Plan { gap: :wide, pace: :slow, heading: :rightward })
  while passage.traveled < reach + 60 { passage = passage.after(20_000) }
  Demonstration { passage }
}

// The train shunts to and fro.
pub fn Demonstration.advance(edit self, elapsed: Microseconds) {
  @passage = @passage.after(elapsed)
  if @passage.has_stopped() {
    plan = @passage.plan
    @passage = Passage(Plan {
      ..plan,
      heading: if plan.heading == :leftward { :rightward } else { :leftward },
    })
  }
}

pub fn Demonstration.paint(self, pen: Pen) {
  extent = Extent.centered(sample.length, offset: @passage.position())
  paint_train(pen, sample, @passage.position(), 0)
  paint_wall(pen, @passage.plan.gap, 0, true)
  isolated(pen, () => {
    pen.global_alpha = 0.3
    paint_load(pen, sample, extent)
    pen.global_alpha = 0.7
    pen.set_line_dash([3.0, 7.0])
    pen.begin_path()
    trace_shape(pen, sample.outline().shape, extent)
    stroke(pen, "#bfeeea", 2.0)
  })
}
