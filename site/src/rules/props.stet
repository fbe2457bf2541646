// The things that a strange load is made of.
import json { Json }

pub table Prop | label: Str {
  cat          | "cat"
  rocket       | "rocket"
  ghost        | "ghost"
  boot         | "boot"
  fin          | "shark fin"
  bottle       | "bottle"
  volcano      | "volcano"
  stairs       | "staircase"
  wardrobe     | "wardrobe"
  crown        | "crown"
}

pub Prop is Json

// The corners of a prop's skyline from left to right, each as percentages of its width and height.
pub fn Prop.corners(self) -> List<(Int, Int)> {
  claim every corner in result { 0 < corner.0 < 100 and 24 <= corner.1 <= 100 }
  claim any corner in result { corner.1 == 100 }

  match self {
    :cat => [(8, 45), (16, 100), (38, 66), (62, 66), (84, 100), (92, 45)]
    :rocket => [(28, 24), (33, 72), (50, 100), (67, 72), (72, 24)]
    :ghost => [(10, 55), (32, 100), (68, 100), (90, 55)]
    :boot => [(5, 100), (46, 100), (53, 42), (94, 26)]
    :fin => [(22, 48), (52, 84), (88, 100), (91, 30)]
    :bottle => [(14, 50), (38, 66), (41, 100), (59, 100), (62, 66), (86, 50)]
    :volcano => [(34, 100), (50, 84), (66, 100)]
    :stairs => [(4, 34), (31, 34), (34, 67), (61, 67), (64, 100), (95, 100)]
    :wardrobe => [(7, 100), (93, 100)]
    :crown => [(8, 90), (29, 48), (50, 100), (71, 48), (92, 90)]
  }
}
