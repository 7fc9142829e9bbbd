import test_tabs { css, open_tab }
import ../helpers { limit_to, open_campaign, row_for, share_among, twenty_on, workloads }
import ../rules/campaign { Campaign }

with test_tabs

test "a limit makes as many packets as it takes, and an empty one makes one each" {
  set_time_limit(120s)
  tab = row_for(1, none)
  limit_to(tab, "36")
  expect workloads(tab)
    == [["80 leaflets 1 h 12 min", "1 40 leaflets 36 min", "2 40 leaflets 36 min"]]
  limit_to(tab, "35")
  expect tab.texts(css(".packet .time")) == ["18 min", "18 min", "18 min", "18 min"]
  expect tab.texts(css(".totals dd")) == ["80", "0", "0", "18 min", "18 min", "4"]

  share_among(tab, 2)
  limit_to(tab, "600")
  expect workloads(tab) == [
    ["40 leaflets 36 min", "1 40 leaflets 36 min"],
    ["40 leaflets 36 min", "2 40 leaflets 36 min"],
  ]

  share_among(tab, 1)
  limit_to(tab, "")
  expect tab.texts(css(".roster .time")) == ["1 h 12 min"] and workloads(tab) == []
}

test "anything but whole minutes from 5 to 600 is refused" {
  set_time_limit(120s)
  tab = row_for(1, 35)
  for entry in ["4", "601", "30.5", "0", "-40", "an hour"] {
    limit_to(tab, entry)
    expect tab.value("Walk limit") == "35" and tab.count(css(".packet")) == 4
  }

  expect tab.has_text(css(".toasts"), "in whole minutes, from 5 to 600")
  tab.reload()
  expect tab.value("Walk limit") == "35"
  limit_to(tab, " 5 ")
  expect tab.count(css(".over")) == 4
}

test "every cut-off area is served, and fair totals come before few packets" {
  set_time_limit(120s)
  tab = open_campaign(Campaign {
    addresses: twenty_on([0, 100]) + "1 Ash Ct\n1 Elm Ct",
    streets: "0 Oak St, 100 Oak St\n0 Ash Ct\n0 Elm Ct",
    volunteers: 2,
  })

  expect tab.texts(css(".roster .time")) == ["36 min", "4 min"]
  expect tab.count(css(".unplaced li")) == 1 and tab.count(css(".advice")) == 1

  limit_to(tab, "60")
  expect workloads(tab) == [
    ["21 leaflets 22 min", "1 20 leaflets 18 min", "2 1 leaflet 4 min"],
    ["21 leaflets 22 min", "3 20 leaflets 18 min", "4 1 leaflet 4 min"],
  ]
  expect tab.count(css(".unplaced li")) == 0 and tab.count(css(".advice")) == 0
}

test "a volunteer with no block to take is still listed, and explained" {
  set_time_limit(120s)
  tab = row_for(5, 600)
  expect workloads(tab)[3..]
    == [["20 leaflets 18 min", "4 20 leaflets 18 min"], ["0 leaflets 0 min"]]
  expect tab.texts(css(".advice")) == ["1 volunteer has no doors, since a block is never shared."]
}

test "the example keeps its doors in at most 26 packets of up to 45 minutes, dealt fairly" {
  set_time_limit(120s)
  tab = open_tab("/")
  limit_to(tab, "45")
  expect tab.texts(css(".totals dd"))[..3] == ["970", "3", "10"]
  expect tab.count(css(".packet")) <= 26 and tab.count(css(".over")) == 0
  totals = tab.texts(css(".total .time")).map(time => match time.words().list() {
    [hours, "h", minutes, "min"] => 60 * (hours.to_int() else 0) + (minutes.to_int() else 0)
    else => panic("a total is over an hour")
  })

  expect totals.size == 12
  expect totals.all(total => 9 * totals.sum() <= 120 * total <= 11 * totals.sum())
}
