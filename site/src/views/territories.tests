import test_tabs { css, open_tab }
import ../helpers { open_lists, share_among, village_for }

with test_tabs

test "the packets' doors and times are those worked out by hand" {
  set_time_limit(120s)

  // 100 Oak takes 360 seconds, Elm 225, 200 Oak 435 and 300 Oak 225.
  tab = village_for(3)
  expect tab.texts(css(".roster .doors")) == ["5 doors", "3 doors", "1 door"]
  expect tab.texts(css(".roster .time")) == ["10 min", "7 min", "4 min"]
  expect tab.texts(css(".totals dd")) == ["9", "2", "2", "4 min", "10 min"]
  expect tab.attribute(css(".roster li:last-child .bar"), "style") == "width: 38%;"
}

test "what nobody can reach is unplaced, with its reason" {
  set_time_limit(120s)
  tab = village_for(1)
  expect tab.texts(css(".unplaced li")) == [
    "9 Ferry Rd Ferry Rd isn't in the junctions",
    "301 Oak St Its block is cut off from every territory",
    "The Old Mill Needs a house number and then a street",
  ]
}

test "spare volunteers and cut-off areas are explained" {
  set_time_limit(120s)
  expect village_for(5).texts(css(".advice")) == [
    "1 volunteer has no doors, since a block is never shared.",
    "The doors are in 2 areas with no way between them, so each area needs its own volunteers.",
  ]
}

test "an excluded address isn't even on the unplaced list" {
  set_time_limit(120s)
  tab = open_lists(
    "1 Oak St\n900 Oak St\n9 Ferry Rd\nThe Mill",
    "0 Oak St",
    "9 Ferry Road\nthe mill",
  )
  tab.click("Territories")
  expect tab.texts(css(".unplaced li")) == ["900 Oak St No block of Oak St has this number"]
  expect tab.texts(css(".totals dd"))[..3] == ["1", "1", "2"]
}

test "an impossible number of volunteers changes nothing" {
  set_time_limit(120s)
  tab = village_for(2)
  share_among(tab, each(0, 100))
  expect tab.count(css(".roster li")) == 2
}

test "a name stays with its packet" {
  set_time_limit(120s)
  tab = village_for(2)
  tab.type("Volunteer for packet 2", "Ada")
  tab.reload()
  expect tab.value("Volunteer for packet 1") == "" and tab.value("Volunteer for packet 2") == "Ada"
}

test "empty lists get a sentence about what to do" {
  set_time_limit(120s)
  tab = open_lists("", "")
  tab.click("Territories")
  expect tab.has_text(css(".empty"), "There's nothing to share out yet.")
}

test "another split has the same doors, and a reload gives it again" {
  set_time_limit(120s)
  tab = open_tab("/")
  first = tab.texts(css(".roster .doors"))
  tab.click("Try another split")
  second = tab.texts(css(".roster .doors"))
  expect second != first and tab.texts(css(".totals dd"))[0] == "970"
  tab.reload()
  expect tab.texts(css(".roster .doors")) == second
}
