import test_tabs { TestColor, open_tab, role }

test "the fire is drawn in the middle of the north wall" with test_tabs {
  tab = open_tab("/")
  expect tab.color_at(role(:img, "The parlor"), 576.0, 276.0)
    == TestColor { r: 255, g: 224, b: 138, a: 255 }
}
