import test_tabs { css, open_tab, wait }

with test_tabs

test "the first screen shows the mill's ring of scent, with nothing inside it" {
  tab = open_tab("/")
  wait(200ms)
  scale = tab.bounding_box(css("#ants")).width / 960.0
  expect tab.color_at(css("#ants"), 330.0 * scale, 300.0 * scale).a > 120
  expect tab.color_at(css("#ants"), 330.0 * scale, 400.0 * scale).a == 0
}
