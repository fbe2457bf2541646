// The state of the player's drawing, and the controls that change it.
import icons { Icon }
import widgets/dialog
import widgets/shortcuts { Command }
import ./rules/layout { Spot }
import ./rules/outline { Outline, meters }
import ./rules/sketch { Edit, Sketch }

pub var sketch = Sketch()

// Where a mouse last was on the stage, and how near it has to be to pick something up.
var hover: (Spot, F64)? = none

pub live cursor: Literal = match @hover.map(((spot, reach)) => @sketch.target_at(spot, reach)) {
  _ if @sketch.is_dragging() => "grabbing"
  some(some(:point(_))) => "grab"
  some(some(:grip(_))) => "ew-resize"
  some(some(:bare_wall(_))) => "crosshair"
  else => "default"
}

pub fn commands() -> List<Command<Edit>> {
  [
    Command { id: :select_by(-1), label: "Previous point", keys: "left" },
    Command { id: :select_by(1), label: "Next point", keys: "right" },
    Command { id: :raise(10), label: "Raise it", keys: "up" },
    Command { id: :raise(-10), label: "Lower it", keys: "down" },
    Command { id: :slide(-5), label: "Move it left", keys: "shift+left" },
    Command { id: :slide(5), label: "Move it right", keys: "shift+right" },
    Command { id: :add, label: "Add a point", keys: "a" },
    Command { id: :remove, label: "Remove it", keys: "backspace" },
    Command { id: :stretch(10), label: "Longer", keys: "l" },
    Command { id: :stretch(-10), label: "Shorter", keys: "s" },
    Command { id: :raise(1), label: "Raise it a little", keys: "shift+up" },
    Command { id: :raise(-1), label: "Lower it a little", keys: "shift+down" },
    Command { id: :slide(-1), label: "Move it a little left", keys: "j" },
    Command { id: :slide(1), label: "Move it a little right", keys: "k" },
    Command { id: :stretch(1), label: "A little longer", keys: "shift+l" },
    Command { id: :stretch(-1), label: "A little shorter", keys: "shift+s" },
    Command { id: :undo, label: "Undo", keys: "mod+z" },
    Command { id: :redo, label: "Redo", keys: "mod+shift+z" },
  ]
}

pub fn start_from(take outline: Outline) { @sketch = Sketch(outline: outline) }

// Lets go of anything that's held, so that the drawing can't change once it has been marked.
pub fn finish() -> Outline {
  @sketch.release()
  @sketch.outline
}

pub fn apply(change: Edit) { @sketch.apply(change) }

// An event is in the screen's pixels, and the stage may be drawn at any size.
fn spot_of(event: PointerEvent) -> Spot {
  Spot { x: event.x, y: event.y } * (layout.width / event.width)
}

fn reach_of(event: PointerEvent) -> F64 {
  (if event.touch { 20.0 } else { 15.0 }) * layout.width / event.width
}

pub fn press(event: PointerEvent) {
  if event.button == 0 { @sketch.press(event.id, spot_of(event), reach_of(event)) }
}

pub fn move(event: PointerEvent) {
  @hover = (spot_of(event), reach_of(event))
  @sketch.drag_to(event.id, spot_of(event))
}

pub fn release(event: PointerEvent) {
  if @sketch.is_held_by(event.id) { @sketch.release() }
}

pub fn cancel(event: PointerEvent) {
  if @sketch.is_held_by(event.id) { @sketch.cancel_drag() }
}

// The first press of a double click has selected the point.
pub fn remove_at(event: PointerEvent) {
  if @sketch.target_at(spot_of(event), reach_of(event)) is some(:point(_)) { apply(:remove) }
}

pub view Tools() {
  <div class="tools">
    <button class="small" disabled={not @sketch.can_undo()} on.click={apply(:undo)}>
      <Icon name={icons.undo_2}/>"Undo"
    </button>
    <button class="small" disabled={not @sketch.can_redo()} on.click={apply(:redo)}>
      <Icon name={icons.redo_2}/>"Redo"
    </button>
    <button class="small" disabled={not @sketch.can_remove()} on.click={apply(:remove)}>
      <Icon name={icons.circle_minus}/>"Remove point"
    </button>
    <button class="small" on.click={apply(:clear)}><Icon name={icons.eraser}/>"Start over"</button>
  </div>
  <KeyHelp/>
}

pub view Readout() {
  <p class="readout muted" role="status">
    "Point {@sketch.selected + 1} of {@sketch.outline.shape.points.size} is {meters(@sketch.selected_point().height)} high. "
    <span>"The outline is {meters(@sketch.outline.length)} long."</span>
  </p>
}

view KeyHelp() {
  var is_open = false

  <button class="ghost small keys" on.click={@is_open = true}>
    <Icon name={icons.keyboard}/>"Draw with the keyboard"
  </button>
  if @is_open {
    <dialog.Dialog aria-label="Keys" on.close={@is_open = false}>
      // With the focus on Close, a long list would open at its end.
      <h2 tabindex="-1" autofocus>"Keys"</h2>
      <shortcuts.Sheet commands={commands()}/>
      <p>"While the wall has the focus, Enter slides it away."</p>
      <footer><button on.click={@is_open = false}>"Close"</button></footer>
    </dialog.Dialog>
  }
}
