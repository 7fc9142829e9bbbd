import test_tabs { css, open_tab }
import ../helpers { share_among, village_for }

with test_tabs

test "a block can be given to a neighbor, but not across a barrier, and the move is saved" {
  set_time_limit(120s)
  tab = village_for(3)
  tab.click("1–49 Elm Ave")
  expect tab.texts(css(".inspector p")) == ["1–49 Elm Ave: 1 house, 4 min"]
  expect tab.texts(css(".offers button")) == ["2"]
  tab.click("Give it to packet 2")
  tab.reload()
  expect tab.texts(css(".roster .time")) == ["6 min", "11 min", "4 min"]
  expect tab.is_visible("Unlock")

  tab.press_in("100–199 Oak St", "enter")
  expect tab.has_text(css(".offers"), "It can't move")
}

test "a chosen packet shows its route until Escape, or until there's no such packet" {
  set_time_limit(120s)
  tab = village_for(2)
  tab.click("Show packet 2")
  expect tab.texts(css(".inspector")) == ["Packet 2 walks Oak St: 1 house."]
  expect tab.count(css(".route")) == 1 and tab.count(css(".faded")) == 3
  tab.press("escape")
  expect tab.count(css(".route")) == 0

  tab.click("Show packet 2")
  share_among(tab, 1)
  expect tab.count(css(".route")) == 0
  tab.click("300–399 Oak St")
  expect tab.texts(css(".offers")) == ["No territory can reach it."]
}

test "a chosen block is let go if another tab removes it" {
  set_time_limit(120s)
  (tab, other) = (village_for(3), open_tab("/"))
  tab.click("300–399 Oak St")
  other.click("Lists")
  other.type("Junctions", "100 Oak St")
  expect tab.count(css(".block")) == 1 and tab.has_text(css(".inspector"), "Click a block")
}
