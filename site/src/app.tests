import test_tabs { open_tab }
import ./helpers { color_at, night_plan, your_room }
import ./rules/colors { Color }

with test_tabs

test "the fire burns in the parlor by day, and has been turned away after dark" {
  tab = open_tab("/")
  expect color_at(tab, your_room(), 8, 3.85) == Color(0xffe08a)
  expect color_at(tab, night_plan(), 8, 3.85).is_plainly_unlike(Color(0xffe08a))
}
