import test_tabs { wait }
import ./playing { open_game, paint_at }

with test_tabs

test "the load comes into the crack once the train is sent" {
  tab = open_game()
  wait(1s)
  expect paint_at(tab, 480, 406) == :light
  tab.click("Send the train")
  wait(3s)
  expect paint_at(tab, 480, 406) == :load
}
