import test_tabs { css, open_tab }
import ../helpers {
  limit_to, open_campaign, open_saved, rewrite_lists, row_addresses, row_for, row_streets,
}
import ../helpers { ann_and_ben, give, share_among, twenty_on, workloads }
import ../rules/campaign { Campaign }

with test_tabs

test "a limit makes as many packets as it takes, and an empty one makes one each" {
  set_time_limit(120s)
  tab = row_for(1, none)
  limit_to(tab, "36")
  expect workloads(tab)
    == [["80 leaflets 1 h 12 min", "1 40 leaflets 36 min", "2 40 leaflets 36 min"]]
  limit_to(tab, "35")
  expect tab.texts(css(".packet .time")) == ["18 min", "18 min", "18 min", "18 min"]
  expect tab.texts(css(".totals dd")) == ["80", "0", "0", "18 min", "18 min", "4"]

  share_among(tab, 2)
  limit_to(tab, "600")
  expect workloads(tab) == [
    ["40 leaflets 36 min", "1 40 leaflets 36 min"],
    ["40 leaflets 36 min", "2 40 leaflets 36 min"],
  ]

  share_among(tab, 1)
  limit_to(tab, "")
  expect tab.texts(css(".roster .time")) == ["1 h 12 min"] and workloads(tab) == []
}

test "anything but whole minutes from 5 to 600 is refused" {
  set_time_limit(120s)
  tab = row_for(1, 35)
  for entry in ["4", "601", "30.5", "0", "-40", "an hour"] {
    limit_to(tab, entry)
    expect tab.value("Walk limit") == "35" and tab.count(css(".packet")) == 4
  }

  expect tab.has_text(css(".toasts"), "in whole minutes, from 5 to 600")
  tab.reload()
  expect tab.value("Walk limit") == "35"
  limit_to(tab, " 5 ")
  expect tab.count(css(".over")) == 4
}

test "a campaign that an older page saved has no limit, and keeps its lock" {
  set_time_limit(120s)
  tab = open_saved(
    `{"addresses": "1 Oak St\n101 Oak St", "streets": "0 Oak St, 100 Oak St", "volunteers": 2,`
      + `"locked": [[{"street": "Oak St", "low": 0, "high": 99}]]}`
  )
  expect tab.value("Walk limit") == "" and tab.is_disabled("Walk limit")
  expect tab.texts(css(".roster .doors")) == ["2 doors"]
}

test "every cut-off area is served, and fair totals come before few packets" {
  set_time_limit(120s)
  tab = open_campaign(Campaign {
    addresses: twenty_on([0, 100]) + "1 Ash Ct\n1 Elm Ct",
    streets: "0 Oak St, 100 Oak St\n0 Ash Ct\n0 Elm Ct",
    volunteers: 2,
  })

  expect tab.texts(css(".roster .time")) == ["36 min", "4 min"]
  expect tab.count(css(".unplaced li")) == 1 and tab.count(css(".advice")) == 1

  limit_to(tab, "60")
  expect workloads(tab) == [
    ["21 leaflets 22 min", "1 20 leaflets 18 min", "2 1 leaflet 4 min"],
    ["21 leaflets 22 min", "3 20 leaflets 18 min", "4 1 leaflet 4 min"],
  ]
  expect tab.count(css(".unplaced li")) == 0 and tab.count(css(".advice")) == 0
}

test "a volunteer with no block to take is still listed, and explained" {
  set_time_limit(120s)
  tab = row_for(5, 600)
  expect workloads(tab)[3..]
    == [["20 leaflets 18 min", "4 20 leaflets 18 min"], ["0 leaflets 0 min"]]
  expect tab.texts(css(".advice")) == ["1 volunteer has no doors, since a block is never shared."]
}

const late_streets = row_streets + "300 Oak St, 400 Oak St"

test "a late house puts a locked packet over, and a late block with no room starts a packet" {
  set_time_limit(120s)
  tab = row_for(2, 36)
  tab.click("Lock")
  expect tab.is_disabled("Walk limit")
  rewrite_lists(tab, row_streets, addresses: row_addresses() + "21 Oak St")
  first: List<Text> = ["41 leaflets 37 min", "1 Over the limit 41 leaflets 37 min"]
  expect workloads(tab) == [first, ["40 leaflets 36 min", "2 40 leaflets 36 min"]]

  rewrite_lists(tab, late_streets, addresses: row_addresses() + "21 Oak St\n401 Oak St")
  expected = [first, ["41 leaflets 40 min", "2 40 leaflets 36 min", "3 1 leaflet 4 min"]]
  expect workloads(tab) == expected
  tab.click("Sheets")
  tab.click("Download all as CSV")
  tab.reload()
  expect workloads(tab) == expected
}

test "a late block joins a locked packet that has room" {
  set_time_limit(120s)
  tab = row_for(2, 40)
  tab.click("Lock")
  rewrite_lists(tab, late_streets, addresses: row_addresses() + "21 Oak St\n401 Oak St")
  expect workloads(tab) == [
    ["41 leaflets 37 min", "1 41 leaflets 37 min"],
    ["41 leaflets 40 min", "2 41 leaflets 40 min"],
  ]
}

test "a slower pace marks the locked packets, though their times round to the limit" {
  set_time_limit(120s)
  tab = row_for(1, 36)
  tab.click("Lock")
  tab.click("Effort")
  tab.type("Walking a block side, in seconds", "91")
  tab.press("enter")
  expect workloads(tab)[0][1..]
    == ["1 Over the limit 40 leaflets 36 min", "2 Over the limit 40 leaflets 36 min"]
}

test "a block can be moved even if that puts its new packet over" {
  set_time_limit(120s)
  tab = row_for(2, 36)
  tab.press_in("200–299 Oak St", "enter")
  expect tab.texts(css(".offers button")) == ["1 Volunteer 1"]
  tab.click("Give it to packet 1")
  expect tab.is_visible("Unlock")
  expect workloads(tab) == [
    ["60 leaflets 54 min", "1 Over the limit 60 leaflets 54 min"],
    ["20 leaflets 18 min", "2 20 leaflets 18 min"],
  ]
}

fn eighteen_minutes(packets: [Int]) -> List<Text> {
  packets.map(number => "{number} 20 leaflets 18 min")
}

test "a packet that's given away locks, and its volunteer can't be dropped" {
  set_time_limit(120s)
  tab = ann_and_ben()
  expect workloads(tab).map(lines => lines[1..].list())
    == [eighteen_minutes([1, 2]), eighteen_minutes([3, 4])]

  give(tab, 2, "Ben")
  given: List<List<Text>> = [
    ["20 leaflets 18 min", "1 20 leaflets 18 min"],
    ["60 leaflets 54 min"] + eighteen_minutes([2, 3, 4]),
  ]
  expect tab.is_focused("Give packet 2 to another volunteer")
  expect workloads(tab) == given and tab.is_visible("Unlock")

  share_among(tab, 3)
  expect workloads(tab) == given + [["0 leaflets 0 min"]]
  share_among(tab, 2)
  expect workloads(tab) == given and tab.count(css(".toast")) == 0
  share_among(tab, 1)
  expect tab.has_text(css(".toast"), "Ben has a locked packet") and tab.value("Volunteers") == "2"
  tab.reload()
  expect workloads(tab) == given

  tab.click("Unlock")
  tab.click("Share afresh")
  expect tab.texts(css(".total .time")) == ["36 min", "36 min"]
}

test "a newcomer doesn't take the packet that a late block has started, but gets the next" {
  set_time_limit(120s)
  tab = row_for(2, 36)
  tab.click("Lock")
  rewrite_lists(tab, late_streets, addresses: row_addresses() + "401 Oak St")
  before = workloads(tab)
  share_among(tab, 3)
  expect workloads(tab) == before + [["0 leaflets 0 min"]]

  rewrite_lists(
    tab,
    late_streets + "\n0 Ash Ct",
    addresses: row_addresses() + "401 Oak St\n1 Ash Ct",
  )
  expect workloads(tab) == before + [["1 leaflet 4 min", "4 1 leaflet 4 min"]]
  share_among(tab, 2)
  expect workloads(tab).size == 3
  give(tab, 4, "Volunteer 2")
  share_among(tab, 2)
  expect tab.texts(css(".total .time")) == ["40 min", "40 min"]
}

test "a lock outlasts a spell with no junctions, unless the limit is changed meanwhile" {
  set_time_limit(120s)
  tab = row_for(2, 20)
  tab.click("Lock")
  before = workloads(tab)
  rewrite_lists(tab, "")
  tab.click("Sheets")
  tab.click("Download all as CSV")
  rewrite_lists(tab, row_streets)
  expect workloads(tab) == before and tab.is_visible("Unlock")

  rewrite_lists(tab, "")
  limit_to(tab, "")
  rewrite_lists(tab, row_streets)
  expect tab.texts(css(".roster .time")) == ["36 min", "36 min"] and tab.is_visible("Lock")
}

test "the example keeps its doors in at most 26 packets of up to 45 minutes, dealt fairly" {
  set_time_limit(120s)
  tab = open_tab("/")
  limit_to(tab, "45")
  expect tab.texts(css(".totals dd"))[..3] == ["970", "3", "10"]
  expect tab.count(css(".packet")) <= 26 and tab.count(css(".over")) == 0
  totals = tab.texts(css(".total .time")).map(time => match time.words().list() {
    [hours, "h", minutes, "min"] => 60 * (hours.to_int() else 0) + (minutes.to_int() else 0)
    else => panic("a total is over an hour")
  })

  expect totals.size == 12
  expect totals.all(total => 9 * totals.sum() <= 120 * total <= 11 * totals.sum())
}
