// The player's drawing, and all that the pointer and the keys can do to it.
import extra/undo { History }
import ./layout { Extent, Side, Spot, height_at }
import ./outline { Outline }
import ./shape { Along, Height, Point, most_points }

// What a press takes hold of. On bare wall, it makes a point first.
pub type Target = point(Size) | grip(Side) | bare_wall(Point)

// `slack` leads from the pointer to what it holds, so that nothing jumps when it's picked up.
data Drag { target: Target, pointer: Int, slack: Spot, before: Outline }

pub type Sketch {
  pub readonly outline: Outline,
  pub readonly selected: Size = 0,
  drag: Drag? = none,
  history: History<Outline> = History<Outline>.new(),
}

pub fn Sketch.new(take outline: Outline = Outline.blank()) -> Sketch { Sketch { outline } }

pub fn Sketch.selected_point(self) -> Point { @outline.shape.points[@selected] }
pub fn Sketch.is_dragging(self) -> Bool { @drag is not none }
pub fn Sketch.can_undo(self) -> Bool { @history.can_undo() }
pub fn Sketch.can_redo(self) -> Bool { @history.can_redo() }
pub fn Sketch.can_remove(self) -> Bool { not @outline.shape.is_end(@selected) }

fn Sketch.extent(self) -> Extent { Extent.centered(@outline.length) }

fn Sketch.spot_of(self, target: Target) -> Spot {
  match target {
    :point(index) => @extent().spot_of(@outline.shape.points[index])
    :grip(side) => @extent().grip(side)
    :bare_wall(point) => @extent().spot_of(point)
  }
}

// The nearest point or grip within `reach`, or else the bare wall if a point could go there.
pub fn Sketch.target_at(self, spot: Spot, reach: F64) -> Target? {
  points = List.filled_by(@outline.shape.points.size, index => Target.point(index))
  handles = points + Side.all.map(side => Target.grip(side))
  nearest = handles.min_by(handle => @spot_of(handle).distance_to(spot))
    else panic("there are always grips")
  if @spot_of(nearest).distance_to(spot) <= reach { return nearest }
  if points.size == most_points { return none }
  :bare_wall(Point {
    along: try Along.of(@extent().along_at(spot.x)),
    height: try Height.of(height_at(spot.y)),
  })
}

// One pointer drags at a time, and any others are ignored.
pub fn Sketch.press(edit self, pointer: Int, spot: Spot, reach: F64) {
  if @is_dragging() { return }
  before = @outline
  var target = @target_at(spot, reach) else return
  if target is :bare_wall(point) { target = :point(@outline.shape.add_point(point) else return) }
  if target is :point(index) { @selected = index }
  @drag = Drag { target, pointer, slack: @spot_of(target) - spot, before }
}

pub fn Sketch.drag_to(edit self, pointer: Int, spot: Spot) {
  drag = @drag else return
  if drag.pointer != pointer { return }
  to = spot + drag.slack
  if drag.target is :point(index) {
    @outline.shape.move_point(index, @extent().along_at(to.x), height_at(to.y))
  }

  if @side_of(drag.target) is some(side) {
    @outline.stretch_to(Extent.centered(drag.before.length).length_reaching(to.x, side))
  }
}

// The grips stretch the outline, and so do its two end points.
fn Sketch.side_of(self, target: Target) -> Side? {
  match target {
    :grip(side) => side
    :point(0) => Side.left
    :point(index) if @outline.shape.is_end(index) => Side.right
    else => none
  }
}

pub fn Sketch.is_held_by(self, pointer: Int) -> Bool { @drag?.pointer == pointer }

// Ends a drag where it is. All of it is one step to undo.
pub fn Sketch.release(edit self) {
  drag = @drag.take() else return
  if drag.before != @outline { @history.record(drag.before) }
}

// Ends a drag, and puts back what it had changed.
pub fn Sketch.cancel_drag(edit self) {
  drag = @drag.take() else return
  @outline = drag.before
  @select(@selected)
}

fn Sketch.select(edit self, index: Int) {
  @selected = index.clamp(0, @outline.shape.points.size - 1)
}

pub type Edit =
  | select_by(Int)
  | raise(Int)
  | slide(Int)
  | stretch(Int)
  | add
  | remove
  | clear
  | undo
  | redo

// An edit from a key or a button. It ends any drag first, whose point might be about to go.
pub fn Sketch.apply(edit self, change: Edit) {
  @release()
  before = @outline
  point = @selected_point()
  match change {
    :select_by(count) => @select(@selected + count)
    :raise(amount) => @outline.shape.move_point(@selected, point.along, point.height + amount)
    :slide(amount) => @outline.shape.move_point(@selected, point.along + amount, point.height)
    :stretch(amount) => @outline.stretch_to(@outline.length + amount)
    :add => @split_edge()
    :remove => @outline.shape.remove_point(@selected)
    :clear => @outline = Outline.blank()
    :undo => @history.undo(edit @outline)
    :redo => @history.redo(edit @outline)
  }

  if change is not :undo | :redo and before != @outline { @history.record(before) }
  @select(@selected)
}

// Adds a point halfway along the edge after the selected point, or before it at the right end.
fn Sketch.split_edge(edit self) {
  index = min(@selected, @outline.shape.points.size - 2)
  (left, right) = (@outline.shape.points[index], @outline.shape.points[index + 1])
  halfway = Point {
    along: (left.along + right.along) / 2,
    height: (left.height + right.height) / 2,
  }

  @selected = @outline.shape.add_point(halfway) else return
}
