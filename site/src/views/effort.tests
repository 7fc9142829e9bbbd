import test_tabs { css }
import ../helpers { village_for }

with test_tabs

test "the heaviest block comes first, and a new pace changes the blocks' and packets' times" {
  set_time_limit(120s)
  tab = village_for(2)
  tab.click("Effort")
  heaviest = css("tbody tr:first-child > *")
  expect tab.texts(heaviest) == ["200–299 Oak St", "2", "1", "1", "1", "2", "7 min"]

  tab.type("Each house, in seconds", "60")
  tab.type("Getting into a building, in seconds", "1200")
  tab.type("Each apartment, in seconds", "120")
  tab.type("Walking a block side, in seconds", "300")
  tab.press("enter")
  expect tab.texts(heaviest).last() == "35 min"
  tab.click("Territories")
  expect tab.texts(css(".roster .time")) == ["1 h 00 min", "11 min"]
}
