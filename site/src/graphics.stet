// Watches for the browser's graphics to restart, which takes the canvas away and gives it back
// blank.
import browser
import ./paint/pen { Pen }

// An intact canvas still has what was last painted on it.
pub type Condition = intact | blank | lost

var condition = Condition.blank

// Begins to watch a new canvas.
pub fn watch(canvas: HTMLCanvasElement) {
  @condition = :blank
  canvas.on_contextlost(_ => @condition = :lost)
  canvas.on_contextrestored(_ => @condition = :blank)
}

// The canvas's condition in this frame. A blank one has to be painted at once, since it counts as
// intact from then on.
pub fn check(pen: Pen) -> Condition {
  if @condition == :lost { return :lost }

  // The pen knows before the event comes, except in a browser where it can't be asked.
  if (pen.is_context_lost() catch _ { false }) {
    @condition = :blank
    return :lost
  }

  replace(edit @condition, :intact)
}
