// Under a lock and a walk limit, follows late blocks, moves, and packets that are given away.
import test_tabs { css }
import ../helpers {
  ann_and_ben, give, limit_to, rewrite_lists, row_addresses, row_for, row_streets, share_among,
  workloads,
}

with test_tabs

const late_streets = row_streets + "300 Oak St, 400 Oak St"

test "a late house puts a locked packet over, and a late block with no room starts a packet" {
  set_time_limit(120s)
  tab = row_for(2, 36)
  tab.click("Lock")
  expect tab.is_disabled("Walk limit")
  rewrite_lists(tab, row_streets, addresses: row_addresses() + "21 Oak St")
  first: List<Text> = ["41 leaflets 37 min", "1 Over the limit 41 leaflets 37 min"]
  expect workloads(tab) == [first, ["40 leaflets 36 min", "2 40 leaflets 36 min"]]

  rewrite_lists(tab, late_streets, addresses: row_addresses() + "21 Oak St\n401 Oak St")
  expected = [first, ["41 leaflets 40 min", "2 40 leaflets 36 min", "3 1 leaflet 4 min"]]
  expect workloads(tab) == expected
  tab.click("Sheets")
  tab.click("Download all as CSV")
  tab.reload()
  expect workloads(tab) == expected
}

test "a late block joins a locked packet that has room" {
  set_time_limit(120s)
  tab = row_for(2, 40)
  tab.click("Lock")
  rewrite_lists(tab, late_streets, addresses: row_addresses() + "21 Oak St\n401 Oak St")
  expect workloads(tab) == [
    ["41 leaflets 37 min", "1 41 leaflets 37 min"],
    ["41 leaflets 40 min", "2 41 leaflets 40 min"],
  ]
}

test "a slower pace marks the locked packets, though their times round to the limit" {
  set_time_limit(120s)
  tab = row_for(1, 36)
  tab.click("Lock")
  tab.click("Effort")
  tab.type("Walking a block side, in seconds", "91")
  tab.press("enter")
  expect workloads(tab)[0][1..]
    == ["1 Over the limit 40 leaflets 36 min", "2 Over the limit 40 leaflets 36 min"]
}

test "a block can be moved even if that puts its new packet over" {
  set_time_limit(120s)
  tab = row_for(2, 36)
  tab.press_in("200–299 Oak St", "enter")
  expect tab.texts(css(".offers button")) == ["1 Volunteer 1"]
  tab.click("Give it to packet 1")
  expect tab.is_visible("Unlock")
  expect workloads(tab) == [
    ["60 leaflets 54 min", "1 Over the limit 60 leaflets 54 min"],
    ["20 leaflets 18 min", "2 20 leaflets 18 min"],
  ]
}

fn eighteen_minutes(packets: [Int]) -> List<Text> {
  packets.map(number => "{number} 20 leaflets 18 min")
}

test "a packet that's given away locks, and its volunteer can't be dropped" {
  set_time_limit(120s)
  tab = ann_and_ben()
  expect workloads(tab).map(lines => lines[1..].list())
    == [eighteen_minutes([1, 2]), eighteen_minutes([3, 4])]

  give(tab, 2, "Ben")
  given: List<List<Text>> = [
    ["20 leaflets 18 min", "1 20 leaflets 18 min"],
    ["60 leaflets 54 min"] + eighteen_minutes([2, 3, 4]),
  ]
  expect tab.is_focused("Give packet 2 to another volunteer")
  expect workloads(tab) == given and tab.is_visible("Unlock")

  share_among(tab, 3)
  expect workloads(tab) == given + [["0 leaflets 0 min"]]
  share_among(tab, 2)
  expect workloads(tab) == given and tab.count(css(".toast")) == 0
  share_among(tab, 1)
  expect tab.has_text(css(".toast"), "Ben has a locked packet") and tab.value("Volunteers") == "2"
  tab.reload()
  expect workloads(tab) == given

  tab.click("Unlock")
  tab.click("Share afresh")
  expect tab.texts(css(".total .time")) == ["36 min", "36 min"]
}

test "a newcomer doesn't take the packet that a late block has started, but gets the next" {
  set_time_limit(120s)
  tab = row_for(2, 36)
  tab.click("Lock")
  rewrite_lists(tab, late_streets, addresses: row_addresses() + "401 Oak St")
  before = workloads(tab)
  share_among(tab, 3)
  expect workloads(tab) == before + [["0 leaflets 0 min"]]

  rewrite_lists(
    tab,
    late_streets + "\n0 Ash Ct",
    addresses: row_addresses() + "401 Oak St\n1 Ash Ct",
  )
  expect workloads(tab) == before + [["1 leaflet 4 min", "4 1 leaflet 4 min"]]
  share_among(tab, 2)
  expect workloads(tab).size == 3
  give(tab, 4, "Volunteer 2")
  share_among(tab, 2)
  expect tab.texts(css(".total .time")) == ["40 min", "40 min"]
}

test "a lock outlasts a spell with no junctions, unless the limit is changed meanwhile" {
  set_time_limit(120s)
  tab = row_for(2, 20)
  tab.click("Lock")
  before = workloads(tab)
  rewrite_lists(tab, "")
  tab.click("Sheets")
  tab.click("Download all as CSV")
  rewrite_lists(tab, row_streets)
  expect workloads(tab) == before and tab.is_visible("Unlock")

  rewrite_lists(tab, "")
  limit_to(tab, "")
  rewrite_lists(tab, row_streets)
  expect tab.texts(css(".roster .time")) == ["36 min", "36 min"] and tab.is_visible("Lock")
}
