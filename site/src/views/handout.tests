// Follows a walk limit to what's handed out: the handout list, the sheets and the spreadsheet.
import test_tabs { BrowserTab, css, open_tab }
import ../helpers { ann_and_ben, change_campaign, give, limit_to, open_campaign, retype, row_for }
import ../rules/campaign { Campaign }

with test_tabs

fn handout(tab: BrowserTab) -> List<Text> {
  tab.click("Sheets")
  tab.texts(css(".handout .whole, .handout section header, .handout li"))
}

fn spreadsheet(tab: BrowserTab) -> List<Text> {
  tab.click("Download all as CSV")
  tab.downloads().last()?.text().lines().map(line => Text(line)) else []
}

test "the handout list comes first and has the totals, but only with a limit" {
  set_time_limit(120s)
  tab = row_for(1, none)
  expect handout(tab) == [] and tab.texts(css(".who")) == ["Packet 1"]
  expect tab.texts(css("option")) == ["All packets", "Packet 1"]

  limit_to(tab, "36")
  expect handout(tab) == [
    "2 packets: 80 leaflets, 1 h 12 min",
    "Volunteer 1 80 leaflets, 1 h 12 min",
    "Packet 1: 40 leaflets, 36 min",
    "Packet 2: 40 leaflets, 36 min",
  ]
  expect tab.texts(css(".paper h3")) == ["Handout list", "Volunteer 1", "Volunteer 1"]
  expect tab.texts(css(".walk")) == ["Packet 1 · Walk 1 of 2", "Packet 2 · Walk 2 of 2"]
  expect tab.count(css(".over")) == 0
}

test "a block that's too long is a packet by itself, which is marked and can be printed" {
  set_time_limit(120s)
  tab = open_campaign(Campaign {
    addresses: "12 Oak St Apts 1-200\n112 Oak St",
    streets: "0 Oak St, 100 Oak St",
    volunteers: 1,
    limit: 30,
  })

  expect tab.texts(css(".packet")) == ["1 Over the limit 200 leaflets 56 min", "2 1 leaflet 4 min"]
  tab.click("Sheets")
  expect not tab.is_disabled("Print")
  tab.set_printing(true)
  expect tab.texts(css(".load")) == [
    "200 leaflets, about 56 min 200 apartments in 1 building Over the limit",
    "1 leaflet, about 4 min 1 house",
  ]
  expect tab.count(css(".handout li")) == 2 and tab.count(css("#sheet-1 .door")) == 200
}

test "a packet that's given away keeps its doors, and is its new volunteer's everywhere" {
  set_time_limit(120s)
  tab = ann_and_ben()
  tab.click("Sheets")
  legs = tab.texts(css("#sheet-2 li"))
  tab.click("Territories")
  give(tab, 2, "Ben")

  expect handout(tab) == [
    "4 packets: 80 leaflets, 1 h 12 min",
    "Ann 20 leaflets, 18 min",
    "Packet 1: 20 leaflets, 18 min",
    "Ben 60 leaflets, 54 min",
    "Packet 2: 20 leaflets, 18 min",
    "Packet 3: 20 leaflets, 18 min",
    "Packet 4: 20 leaflets, 18 min",
  ]
  expect tab.texts(css("#sheet-2 li")) == legs
  expect tab.texts(css("#sheet-2 .who")) == ["Ben Packet 2 · Walk 1 of 3"]

  rows = spreadsheet(tab)
  expect rows[0] == "Packet,Volunteer,Leg,Address,Note" and rows.size == 81
  expect Set.of(rows[1..].map(row => Text(row[..5]))).keys() == ["1,Ann", "2,Ben", "3,Ben", "4,Ben"]

  tab.type("Show", "Ben")
  expect tab.texts(css(".paper .packet-number")) == ["2", "3", "4"]
    and tab.count(css(".paper")) == 3
  tab.type("Show", "Packet 3")
  expect tab.texts(css(".paper h3, .walk")) == ["Ben", "Packet 3 · Walk 2 of 3"]
}

test "sheets come volunteer by volunteer, and a packet that has lost its doors is no walk" {
  set_time_limit(120s)
  tab = ann_and_ben()
  give(tab, 1, "Ben")
  tab.click("Sheets")
  expect tab.texts(css(".paper .packet-number")) == ["2", "1", "3", "4"]

  emptied = tab.texts(css("#sheet-3 .door")).map(number => "{number} Oak St").join("\n")
  change_campaign(tab, it => it.exclusions = emptied)
  expect tab.texts(css(".who"))
    == ["Ann Packet 2 · Walk 1 of 1", "Ben Packet 1 · Walk 1 of 2", "Ben Packet 4 · Walk 2 of 2"]
  expect handout(tab)[0] == "3 packets: 60 leaflets, 54 min"
}

test "a line that holds the sheets back holds the handout list too" {
  set_time_limit(120s)
  tab = open_tab("/")
  limit_to(tab, "45")
  expect handout(tab)[0].contains("970 leaflets") and tab.count(css(".door")) == 970
  retype(tab, "Do not leaflet", "12 and 14 Oak St")
  expect handout(tab) == [] and tab.count(css(".paper")) == 0
  expect tab.is_disabled("Print") and tab.is_disabled("Download all as CSV")
}
