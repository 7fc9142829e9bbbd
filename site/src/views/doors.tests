import test_tabs { css, role }
import ../helpers { village_for }

with test_tabs

test "every line is accounted for, and can be looked up" {
  set_time_limit(120s)
  tab = village_for(3)
  tab.click(role(:tab, "Doors"))
  expect tab.texts(css("tbody td:last-child")).join(", ")
    == "Packet 1, Packet 2, Packet 1, Packet 1, Packet 2, Packet 1, Unplaced, "
      + "Packet 1, Duplicate, Excluded, Packet 3, Unplaced, Excluded, Packet 2"

  tab.type(css("input[type=search]"), "Apt 2,")
  tab.press("enter")
  expect tab.texts(css("tbody tr:last-child > *"))
    == ["5", "Apt 2, 203 Oak St", "203", "Oak St", "2", "Packet 2"]
}
