import test_tabs { css, open_tab, wait }

with test_tabs

test "the load comes into the crack once the train is sent" {
  tab = open_tab("/")
  tab.resize(1360, 800)
  wait(1s)
  expect tab.color_at(css("canvas"), 480.0, 390.0).r > 200
  tab.click("Send the train")
  wait(3s)
  expect tab.color_at(css("canvas"), 480.0, 390.0).r < 40
}
