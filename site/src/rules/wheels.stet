// Where the wheels are, and how far they've turned. Both follow from the train's position alone,
// so they can't disagree with the load about its direction or its speed.

// The stage is this many columns wide, and each wagon is this many from one coupling to the next.
pub const view_width = 960
pub const wagon_pitch = 800

pub const circumference = 192
pub const spokes = 6

// The spokes are evenly spaced, this far apart round the rim.
pub const spoke_pitch = circumference / spokes
claim spokes * spoke_pitch == circumference

// A wheel reaches no further than this from its axle.
pub const wheel_reach = 32

// Each axle's distance from the middle of its wagon.
pub const axles = [-290, -210, 210, 290]

// A wheel that turns by half a spoke or more between frames seems to stop or to run backward, as
// in a film. So the train never moves further than this in one frame.
pub const longest_step = 15

// The middles of the wagons that may be in view, given the middle of any one of them. All are in
// columns from the middle of the view.
pub fn wagons_in_view(middle: Int) -> List<Int> {
  // They're coupled to the one that's given, so their wheels move with it.
  claim every wagon in result { (wagon - middle).floor_mod(wagon_pitch) == 0 }

  nearest = (middle + wagon_pitch / 2).floor_mod(wagon_pitch) - wagon_pitch / 2
  [nearest - wagon_pitch, nearest, nearest + wagon_pitch]
}

// How far round its rim each wheel has rolled, clockwise, when the train is at this position.
pub fn turn(position: Int) -> Int { position.floor_mod(circumference) }

// Whether any axle goes under the middle of the crack as the train moves between two positions.
pub fn has_axle_crossed(before: Int, after: Int) -> Bool {
  axles.any(axle => (before + axle).floor_div(wagon_pitch) != (after + axle).floor_div(wagon_pitch))
}

// The eye pairs each spoke with the nearest one in the next frame.
pub spec fn apparent_roll(before: Int, after: Int) -> Int {
  (after - before + spoke_pitch / 2).floor_mod(spoke_pitch) - spoke_pitch / 2
}

// The spokes seem to roll just as far as the train has moved, and the same way.
pub proof fn spokes_tell_the_truth(before: Int, after: Int) {
  require -longest_step <= after - before <= longest_step
  claim apparent_roll(turn(before), turn(after)) == after - before
}

spec fn whole_wheels_in_view(wagon: Int) -> Int {
  axles.count(axle => wheel_reach - view_width / 2 <= wagon + axle <= view_width / 2 - wheel_reach)
}

// Wherever the train is, at least four whole wheels are in view.
pub proof fn wheels_are_always_in_view(middle: Int) {
  require -1_000_000 <= middle <= 1_000_000
  claim wagons_in_view(middle).sum(whole_wheels_in_view) >= 4
}
