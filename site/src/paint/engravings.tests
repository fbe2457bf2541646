import ../rules/load { Part, plinth, shape_of }

test "every engraving lies on its prop" {
  for prop in Prop.all {
    skyline = shape_of([Part { prop, share: 5, rise: 100 }])
    for engraving in engravings_of(prop) {
      places: List<(Int, Int)> = match engraving {
        :dot(across, up, _) => [(across, up)]
        :scratch(line) => line
      }

      for (across, up) in places { expect plinth + up < skyline.height_at(across * 480 / 100) }
    }
  }
}
