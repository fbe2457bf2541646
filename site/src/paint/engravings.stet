// The lines and dots that make each prop look like itself. Places are percentages of the prop's
// width and height, as its corners are.
import ../rules/props { Prop }

pub type Engraving = dot(across: Int, up: Int, radius: F64) | scratch(List<(Int, Int)>)

pub fn engravings_of(prop: Prop) -> List<Engraving> {
  match prop {
    :cat => [
      :dot(33, 48, 7.0),
      :dot(67, 48, 7.0),
      :dot(50, 33, 3.5),
      :scratch([(38, 21), (44, 17), (50, 24), (56, 17), (62, 21)]),
      :scratch([(12, 34), (30, 29), (11, 22)]),
      :scratch([(88, 34), (70, 29), (89, 22)]),
    ]
    :rocket => [
      :dot(50, 57, 8.0),
      :dot(50, 38, 5.0),
      :scratch([(38, 72), (62, 72)]),
      :scratch([(31, 21), (34, 2), (66, 2), (69, 21)]),
      :scratch([(50, 22), (50, 2)]),
    ]
    :ghost => [
      :dot(37, 72, 7.0),
      :dot(63, 72, 7.0),
      :dot(50, 47, 9.0),
      :scratch([(8, 4), (22, 14), (36, 4), (50, 14), (64, 4), (78, 14), (92, 4)]),
    ]
    :boot => [
      :scratch([(11, 89), (41, 89)]),
      :scratch([(28, 78), (43, 68), (30, 58), (45, 48)]),
      :scratch([(42, 78), (29, 68), (44, 58), (31, 48)]),
      :scratch([(7, 8), (92, 8)]),
      :scratch([(76, 27), (72, 8)]),
    ]
    :fin => [
      :scratch([(30, 26), (42, 54), (70, 80)]),
      :scratch([(52, 26), (60, 46), (76, 61)]),
      :scratch([(10, 4), (23, 12), (36, 4), (50, 12), (63, 4), (76, 12), (90, 4)]),
    ]
    :bottle => [
      :scratch([(45, 88), (55, 88)]),
      :scratch([(24, 42), (76, 42), (80, 8), (20, 8), (24, 42)]),
      :dot(50, 25, 7.0),
    ]
    :volcano => [
      :scratch([(30, 72), (37, 52), (45, 68), (53, 40), (61, 66), (71, 58)]),
      :dot(36, 36, 3.0),
      :dot(54, 24, 4.0),
      :dot(73, 40, 3.0),
    ]
    :stairs => [
      :scratch([(10, 24), (91, 24)]),
      :scratch([(39, 57), (90, 57)]),
      :scratch([(69, 90), (89, 90)]),
      :dot(78, 40, 4.5),
    ]
    :wardrobe => [
      :scratch([(17, 6), (17, 89), (83, 89), (83, 6), (17, 6)]),
      :scratch([(50, 89), (50, 6)]),
      :dot(41, 46, 3.5),
      :dot(59, 46, 3.5),
    ]
    :crown => [
      :dot(50, 58, 5.0),
      :dot(24, 24, 5.0),
      :dot(50, 24, 8.0),
      :dot(76, 24, 5.0),
      :scratch([(7, 6), (93, 6)]),
    ]
  }
}
