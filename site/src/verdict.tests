// The first load is 5.80 m long: a ghost, a wardrobe, a crown and a cat.
import test_tabs { BrowserTab, css, wait }
import ./rules/helpers { bottle_first, evenly_spaced, first_round, peaks_at }
import ./rules/outline { Outline }
import ./rules/shape { Shape }
import ./rules/shift { Draft, Shift }
import ./testing/playing { draw, open_game, play_train, stage, uncover, watch_train }
import ./testing/reading { facts, paint_at, scores }

with test_tabs

fn verdict_on(parts: [Part], length: Int) -> BrowserTab {
  tab = open_game()
  watch_train(tab)
  draw(tab, shape_of(parts), length)
  uncover(tab)
  tab
}

fn parts_in(tab: BrowserTab, row: Str) -> List<Text> { tab.texts(css("ol[aria-label={row}] li")) }

test "a squeezed copy loses only for length, and fits the load once it's stretched" {
  set_time_limit(120s)
  tab = verdict_on(first_round().load.parts, 464)
  expect scores(tab) == ["60 / 100", "100 / 100", "6 / 6"]
  expect tab.is_visible("You squeezed it to 80% of its length.")
  expect tab.is_visible("Every part is in its place.")

  // The load runs from x = 190 to 770, and the drawing from 248 to 712.
  expect [185, 196, 248, 712, 764, 775].map(x => paint_at(tab, x, 404))
    == [:light, :load, :chalk, :chalk, :load, :light]
  expect paint_at(tab, 248, 54) == :chalk and paint_at(tab, 190, 54) != :chalk
  expect [190, 769].all(x => tab.color_at(stage, F64(x), 20.0).b > 220)
  tab.click("Stretch mine to fit")
  wait(1s)
  expect [190, 248, 712, 769].map(x => paint_at(tab, x, 404)) == [:chalk, :load, :load, :chalk]
  expect scores(tab) == ["60 / 100", "100 / 100", "6 / 6"]
}

test "two swapped parts are pointed out, and cost nothing for length" {
  set_time_limit(120s)
  var parts = first_round().load.parts
  parts.swap(2, 3)
  tab = verdict_on(parts, 580)
  expect scores(tab)[0] == "100 / 100" and scores(tab)[2] == "5 / 6"
  meters = tab.bounding_boxes(css(".meter div")).map(box => box.width)
  expect (meters[2] / meters[0]).is_near(0.83, 0.01)
  expect tab.is_visible("Exactly right, at 5.80 m.")
  expect parts_in(tab, "Real") == ["ghost", "wardrobe", "crown", "cat"]
  expect parts_in(tab, "Yours") == ["ghost", "wardrobe", "cat", "crown"]
  expect tab.texts(css(".misplaced")) == ["cat", "crown"]
}

test "a forgotten part costs its pairs, and the others aren't called misplaced" {
  set_time_limit(120s)
  tab = verdict_on(first_round().load.parts[1..], 580)
  expect scores(tab)[2] == "3 / 6"
  expect tab.is_visible("Only 3 parts can be made out, with 3 pairs the right way round.")
  expect parts_in(tab, "Yours") == ["wardrobe", "crown", "cat"]
  expect tab.count(css(".misplaced")) == 0
}

test "a mirror image is called back to front" {
  set_time_limit(120s)
  tab = verdict_on(first_round().load.parts.reversed().map(part => part.flipped()), 638)
  expect scores(tab)[0] == "80 / 100" and scores(tab)[2] == "0 / 6"
  expect tab.is_visible("You stretched it to 110% of its length.")
  expect tab.is_visible("You drew it back to front.")
}

test "an untouched outline has no shape or order, and what it missed is shaded" {
  tab = open_game()
  play_train(tab)
  expect scores(tab) == ["93 / 100", "0 / 100", "0 / 6"]
  expect tab.is_visible("The load’s parts can’t be made out in your drawing.")
  expect parts_in(tab, "Yours").is_empty()
  expect paint_at(tab, 320, 300) == :load
  tab.click("Stretch mine to fit")
  wait(1s)
  expect paint_at(tab, 320, 300) == :red and paint_at(tab, 320, 404) == :load
}

test "a point that's still held when the wall goes up can't be moved to fit" {
  tab = open_game()
  watch_train(tab)
  tab.point_at(stage, 760.0, 438.0)
  tab.pointer_down()
  tab.press("enter")
  wait(1200ms)
  tab.point_at(stage, 900.0, 438.0)
  tab.pointer_up()
  tab.press("l")
  wait(100ms)
  expect paint_at(tab, 759, 404) == :chalk and scores(tab)[0] == "93 / 100"
}

test "the next train starts with the wall down and a blank outline" {
  set_time_limit(120s)
  tab = open_game()
  watch_train(tab)
  tab.press("l")
  uncover(tab)
  tab.click("Stretch mine to fit")
  tab.double_click("Next train")
  wait(1s)
  expect tab.is_visible("Train 2 of 9") and tab.is_visible("Send the train")
  expect facts(tab) == ["Wide, 44 cm", "Fast"]
  expect paint_at(tab, 320, 300) == :dark
  watch_train(tab)
  expect tab.is_visible("The outline is 5.60 m long.") and tab.is_disabled("Undo")
  uncover(tab)
  expect not tab.is_checked("Stretch mine to fit")
}

// Hands in a drawing of a bottle, a shark fin, a volcano and a boot, which are 6 m long.
fn verdict_on_shape(take shape: Shape, length: Int = 600) -> BrowserTab {
  var shift = Shift(7)
  drawing = Outline { shape, length }
  draft = Draft { load: bottle_first, heading: :leftward, lateness: 0, drawing }
  shift.take_step(shift.bookmark(), :keep(draft))
  tab = open_game(shift)
  uncover(tab)
  tab
}

test "three peaks are matched to three parts, and the verdict says how, but a hump has no match" {
  set_time_limit(120s)
  caveat = "“Yours” is the nearest match, judged mostly by height."
  peaks = verdict_on_shape(evenly_spaced([44, 169, 44, 259, 44, 124, 44]))
  expect scores(peaks)[2] == "3 / 6" and parts_in(peaks, "Yours") == ["bottle", "shark fin", "boot"]
  expect peaks.is_visible(caveat)
  peaks.close()

  hump = verdict_on_shape(evenly_spaced([44, 259, 44]))
  expect scores(hump)[1..] == ["70 / 100", "0 / 6"] and not hump.is_visible(caveat)
  expect hump.is_visible("The load’s parts can’t be made out in your drawing.")
}

test "the verdict on four peaks of uneven widths goes by their heights" {
  set_time_limit(120s)
  (heights, score, words, yours) = each(
    (
      [169, 259, 214, 124],
      "6 / 6",
      "Every part is in its place.",
      "bottle, shark fin, volcano, boot",
    ),
    (
      [169, 214, 259, 124],
      "5 / 6",
      "5 pairs of parts the right way round.",
      "bottle, volcano, shark fin, boot",
    ),
    (
      [124, 214, 259, 169],
      "0 / 6",
      "You drew it back to front.",
      "boot, volcano, shark fin, bottle",
    ),
  )
  tab = verdict_on_shape(peaks_at(heights, [40, 25, 20, 15]))
  expect scores(tab)[2] == score and tab.is_visible(words)
  expect parts_in(tab, "Yours").join(", ") == yours
}

test "a length that rounds to 100% is given in centimeters, and any other as a percent" {
  set_time_limit(120s)
  (length, score, words) = each(
    (596, "98 / 100", "You squeezed it to 99% of its length."),
    (597, "99 / 100", "Just 3 cm out."),
    (602, "99 / 100", "Just 2 cm out."),
    (603, "99 / 100", "You stretched it to 101% of its length."),
  )
  tab = verdict_on_shape(evenly_spaced([44, 44]), length: length)
  expect scores(tab)[0] == score and tab.is_visible(words)
}

const likenesses: List<(List<Int>, Text, Text)> = [
  ([44, 259, 44], "70 / 100", "Length aside, it’s a good likeness."),
  ([44, 250, 44], "69 / 100", "Length aside, there’s a resemblance."),
  ([259, 44], "14 / 100", "Length aside, it’s a distant cousin."),
  ([44, 44], "0 / 100", "Length aside, it’s no nearer than chance."),
]

test "the words on shape follow its mark" {
  set_time_limit(120s)
  (heights, score, words) = each(likenesses)
  tab = verdict_on_shape(evenly_spaced(heights))
  expect scores(tab)[1] == score and tab.is_visible(words)
}

const few_pairs: List<(List<Int>, Text, Text, Text)> = [
  (
    [44, 169, 44, 259, 44],
    "1 / 6",
    "Only 2 parts can be made out, with 1 pair the right way round.",
    "bottle, shark fin",
  ),
  (
    [44, 259, 44, 169, 44],
    "0 / 6",
    "Only 2 parts can be made out, with 0 pairs the right way round.",
    "shark fin, bottle",
  ),
  (
    [44, 124, 44, 259, 44, 214, 44, 169, 44],
    "1 / 6",
    "1 pair of parts the right way round.",
    "boot, shark fin, volcano, bottle",
  ),
]

test "the words on order count one pair, or none, whether two parts are made out or four" {
  set_time_limit(120s)
  (heights, score, words, yours) = each(few_pairs)
  tab = verdict_on_shape(evenly_spaced(heights))
  expect scores(tab)[2] == score and tab.is_visible(words)
  expect parts_in(tab, "Yours").join(", ") == yours
}
