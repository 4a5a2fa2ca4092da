import test_tabs { css, open_tab, wait }

with test_tabs

test "the picture has a blue sky over brown mud" {
  tab = open_tab("/")
  wait(100ms)
  box = tab.bounding_box(css("#backdrop"))
  sky = tab.color_at(css("#backdrop"), box.width / 2.0, box.height * 0.1)
  mud = tab.color_at(css("#backdrop"), box.width * 0.4, box.height * 0.99)
  expect sky.b > sky.r and mud.r > mud.b
}
