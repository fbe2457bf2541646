// The tab may be reloaded or closed at any time. That mustn't lose what the player has drawn, or
// show a load again.
import test_tabs { BrowserTab, css, open_tab, wait }
import ./rules/helpers { shift_drawn_at }
import ./rules/passage { Gap, Heading }
import ./testing/filming { shift_at }
import ./testing/playing { open_game, play_train, proceed, pull, uncover, watch_train }
import ./testing/reading { logbook_rows, paint_at, readout }

with test_tabs

fn reload(tab: BrowserTab) {
  tab.reload()
  tab.click(proceed)
  wait(2s)
}

type Stroke = pull((Int, Int), (Int, Int)) | key(Text) | button(Text)

fn make(tab: BrowserTab, stroke: Stroke) {
  match stroke {
    :pull(from, to) => pull(tab, from, to)
    :key(name) => tab.press(name)
    :button(label) => tab.click(label)
  }
}

// Each of these ends with another way of changing a drawing, and the first makes no change.
const sessions: List<List<Stroke>> = [
  [],
  [:pull((340, 366), (340, 150))],
  [:pull((500, 200), (500, 200)), :pull((760, 438), (840, 438))],
  [:key("right"), :key("up"), :key("a"), :key("shift+left")],
  [:key("up"), :key("s"), :button("Undo")],
  [:key("up"), :key("l"), :button("Start over")],
]

// Draws a train, hands it in and reads all that the page then says, and the arrow before that.
fn play(gap: Gap, heading: Heading, strokes: [Stroke], is_reloaded: Bool) -> (Text, Bool) {
  tab = open_game(shift_at(gap, :fast, round => round.passage.plan.heading == heading))
  watch_train(tab)
  for stroke in strokes { make(tab, stroke) }
  if is_reloaded {
    reload(tab)
    reload(tab)
  }

  expect tab.is_visible("Draw what went by")
  points_left = paint_at(tab, 363, 50) == :chalk
  uncover(tab)
  words = tab.screen()
  tab.close()
  (words, points_left)
}

test "a train ends just the same if the page is reloaded while it's being drawn" {
  set_time_limit(5m)
  number = each(0..sessions.size)
  (gap, heading) = (Gap.all[number % 3], Heading.all[number % 2])
  expect play(gap, heading, sessions[number], true) == play(gap, heading, sessions[number], false)
}

test "a drawing that has been handed in doesn't come back" {
  tab = open_game()
  watch_train(tab)
  tab.press("l")
  uncover(tab)
  reload(tab)
  expect tab.is_visible("Train 2 of 9") and tab.is_visible("Send the train")
}

test "a shift and its unfinished drawing outlast their tab" {
  set_time_limit(3m)
  closed = open_game()
  for _ in 0..3 {
    play_train(closed)
    closed.click("Next train")
    wait(1s)
  }

  watch_train(closed)
  pull(closed, (340, 366), (340, 150))
  closed.close()

  tab = open_tab("/")
  tab.resize(1360, 800)
  tab.set_frame_rate(20)
  expect tab.is_visible("Carry on with train 4") and logbook_rows(tab).size == 3
  tab.click("Carry on with train 4")
  expect tab.is_visible("Draw what went by") and not tab.is_visible("Send the train")
  wait(2s)

  // That's on the ring round the point that was moved.
  expect paint_at(tab, 347, 150) == :chalk
}

type Step = waiting | passing | drawing | comparing

// All that the page says as it opens, and once the player has carried on.
fn words_on_return(tab: BrowserTab) -> (Text, Text) {
  tab.set_frame_rate(20)
  welcome = tab.screen()
  tab.click(proceed)
  (welcome, tab.screen())
}

test "a new tab finds just what a reload would, whenever the old one is closed" {
  set_time_limit(3m)
  (step, done) = (each(Step.all), each(0, 8))
  first = open_game(shift_drawn_at(List.filled(done, 100)))
  if step == :passing { first.click("Send the train") }
  if step is :drawing | :comparing {
    watch_train(first)
    first.press("up")
  }

  if step == :comparing { uncover(first) }
  first.reload()
  reloaded = words_on_return(first)
  first.close()
  expect words_on_return(open_tab("/")) == reloaded
}

test "a reload keeps the trains that were marked" {
  tab = open_game()
  play_train(tab)
  tab.reload()
  tab.click("Carry on with train 2")
  expect tab.is_visible("Train 2 of 9")
  tab.reload()
  tab.click("Start a new shift")
  tab.click("Erase and start")
  expect tab.is_visible("Train 1 of 9") and tab.is_focused("Send the train")
}

test "a reload keeps the drawing that hasn't been handed in" {
  tab = open_game()
  watch_train(tab)
  for key in ["up", "up", "l"] { tab.press(key) }
  tab.reload()
  tab.click("Carry on with train 1")
  expect readout(tab) == "Point 1 of 9 is 0.64 m high. The outline is 5.70 m long."
}

test "a reload doesn't give a second look at a load that was passing" {
  tab = open_game()
  tab.click("Send the train")
  wait(3s)
  expect paint_at(tab, 480, 404) == :load and tab.is_visible("Here it comes…")
  tab.reload()
  tab.click("Carry on with train 1")
  wait(1s)
  play_train(tab)
  expect tab.count(css(".parts li")) == 4
  expect tab.texts(css(".parts li")) != ["ghost", "wardrobe", "crown", "cat"]
}
