import test_tabs { css, open_tab, wait }

test "the glacier is painted in the colors of ice" with test_tabs {
  tab = open_tab("/")
  wait(100ms)
  ice = tab.color_at(css("#glacier"), 100.0, 300.0)
  expect ice.b > ice.g > ice.r > 150
}
