import json
import test_tabs { BrowserTab, css, open_tab }
import ../example
import ../helpers {
  oak_junction, open_campaign, open_lists, open_town, open_village, share_among, sheet_loads,
  totals, village_addresses, warned_lines,
}
import ../rules/campaign { Campaign }
import ../rules/effort { Pace }
import ../rules/helpers as towns { blocks_of, lock_of }

with test_tabs

test "each list says what it holds, and is still there after a reload" {
  set_time_limit(120s)
  tab = open_village()
  tab.reload()
  tab.click("Lists")
  expect tab.value("Addresses") == village_addresses
  expect tab.texts(css(".badge")) == ["13 doors", "4 blocks, 1 barrier", "2 addresses"]
  expect tab.texts(css(".problems b")) == ["Line 7: The Old Mill"]
}

test "mistakes in the junctions and exclusions are explained" {
  set_time_limit(120s)
  streets = "100 Oak St, 200 Oak St\nOak & Elm\n150-160 Oak St\n100 Oak St | 200 Oak St\n100 Oak St | 0 Oka St"
  tab = open_lists("101 Oak St", streets, "101 Oka St\nthe vicarage")
  expect tab.texts(css(".problems span")) == [
    "Closed, since it joins blocks that a barrier parts. Put a | between its sides.",
    "Not used. Write each block as 300 Oak St or 1-48 Oak St, with commas between.",
    "Not used, since its numbers overlap 100–199 Oak St.",
    "Nothing else mentions 0–99 Oka St. Check its spelling.",
    "Matches no address, so it keeps nothing out.",
    "Needs a house number and then a street.",
  ]
}

test "a corner in pairs that leads round its barrier is closed, with a warning" {
  set_time_limit(120s)
  streets = "0 Oak St, 0 Elm Ave\n0 Elm Ave, 100 Oak St\n0 Oak St | 100 Oak St"
  tab = open_lists("12 Oak St\n12 Elm Ave\n112 Oak St", streets)
  why = "Closed, since it leads round a barrier at its corner. Write that corner on one line."
  expect tab.texts(css(".problems li"))
    == ["Line 1: 0 Oak St, 0 Elm Ave {why}", "Line 2: 0 Elm Ave, 100 Oak St {why}"]

  share_among(tab, 1)
  expect tab.texts(css(".totals dd"))[..2] == ["1", "2"] and tab.is_visible("Check the lists")
}

test "a corner on two lines that leads round its barrier stays open, with a warning" {
  set_time_limit(120s)
  streets = """
    0 Oak St, 0 Elm Ave, 100 Elm Ave
    100 Oak St, 0 Elm Ave, 100 Elm Ave
    0 Oak St | 100 Oak St
    """

  tab = open_lists("12 Oak St\n112 Oak St\n12 Elm Ave\n112 Elm Ave", streets)
  expect tab.texts(css(".problems li")) == [
    "Line 3: 0 Oak St | 100 Oak St A walk can get round this barrier, since 0–99 Oak St and "
      + "100–199 Oak St both meet 0–99 Elm Ave. If that's all one corner, write it on one line.",
  ]

  share_among(tab, 1)
  tab.click("Sheets")
  expect tab.texts(css(".paper h3")) == ["Packet 1"] and tab.count(css(".door")) == 4
  expect tab.has_text(css(".list-warning"), "1 line needs a look") and not tab.is_disabled("Print")
}

test "blocks before a colon aren't lost as the junction's name" {
  set_time_limit(120s)
  streets = "0 Oak St: 100 Oak St, 0 Elm Ave\n100 Oak St | 200 Oak St: 100 ft fence"
  tab = open_lists("1 Oak St\n101 Oak St", streets)
  expect tab.texts(css(".problems b")).map(text => text.cut(':').0) == ["Line 1", "Line 2"]
}

test "your own lists are only discarded once you agree" {
  set_time_limit(120s)
  tab = open_village()
  button = each("Clear all", "Load the example")
  tab.click(button)
  tab.press("escape")
  expect tab.value("Addresses") == village_addresses
  tab.click(button)
  tab.click("Discard")
  expect tab.value("Addresses")
    == if button == "Clear all" { "" } else { example.campaign().addresses }
}

test "a file is added to what's there, unless it isn't text" {
  set_time_limit(120s)
  tab = open_lists("1 Oak St", "")
  tab.add_file("more.csv", "text/csv", "3 Oak St".bytes)
  tab.add_file("sheet.xlsx", "text/csv", [0xff, 0xfe])
  chooser = css(".pasted-list:first-child input[type=file]")
  tab.type(chooser, "more.csv")
  tab.type(chooser, "sheet.xlsx")
  expect tab.value("Addresses") == "1 Oak St\n3 Oak St"
  expect tab.has_text(css(".toasts"), "That file isn't plain text.")
}

// Adds a file as Excel's "CSV (Macintosh)" has it, to the first, second or third list.
fn add_macintosh_file(tab: BrowserTab, list: Int, lines: [Text]) {
  tab.click("Lists")
  tab.add_file("{list}.csv", "text/csv", lines.map(line => "{line}\r").join("").bytes)
  tab.type(css(".pasted-list:nth-child({list}) input[type=file]"), "{list}.csv")
}

test "a file whose lines end in a bare carriage return is read whole, in any list" {
  set_time_limit(120s)
  streets = each(oak_junction, "")
  tab = open_campaign(Campaign { streets, volunteers: 1 })
  if streets == "" { add_macintosh_file(tab, 2, ["# Ward 1", oak_junction]) }
  add_macintosh_file(tab, 1, List.filled_by(100, at => "{at + 1} Oak St,Springfield,IL"))
  expect totals(tab) == ["100", "0", "0"]
  expect sheet_loads(tab) == ["100 leaflets, about 1 h 21 min"]

  add_macintosh_file(tab, 3, ["12 Oak St - dog", "14 Oak St - moved"])
  expect totals(tab) == ["98", "0", "2"] and warned_lines(tab) == []
  tab.reload()
  expect totals(tab) == ["98", "0", "2"] and warned_lines(tab) == []
}

test "a saved list is read as its box shows it, however its lines end" {
  set_time_limit(120s)
  addresses = "1 Oak St\r2 Oak St\r\r\nThe Mill\n3 Oak St\r"
  tab = open_town(addresses)
  expect totals(tab) == ["3", "1", "0"] and warned_lines(tab) == ["Line 4: The Mill"]
  expect tab.value("Addresses") == "1 Oak St\n2 Oak St\n\nThe Mill\n3 Oak St\n"

  // The box draws its lines over the field, and would draw a carriage return by this name.
  expect not tab.screen().contains("U+000D")
}

test "two tabs can each edit a list without losing the other's work" {
  set_time_limit(120s)
  (first, second) = (open_village(), open_tab("/"))
  second.click("Lists")
  first.type("Addresses", "1 Oak St")
  second.type("Junctions", "0 Oak St")
  expect first.value("Junctions") == "0 Oak St" and second.value("Addresses") == "1 Oak St"
}

test "the example makes way for your own lists" {
  set_time_limit(120s)
  tab = open_tab("/")
  tab.click("Use my own lists")
  expect ["Addresses", "Junctions", "Do not leaflet"].all(list => tab.value(list) == "")
  expect not tab.is_visible("Use my own lists")
}

test "names that were typed into the example are only discarded once you agree" {
  set_time_limit(120s)
  tab = open_tab("/")
  tab.type("Volunteer for packet 2", "Ada")
  tab.click("Use my own lists")
  tab.press("escape")
  tab.click("Territories")
  expect tab.texts(css(".roster .packet-number")).size == 12
  expect tab.value("Volunteer for packet 2") == "Ada"
}

test "whatever has been entered, it's still saved while the page asks about discarding it" {
  set_time_limit(120s)
  campaign = each(
    Campaign { title: "Vote Lee" },
    Campaign { addresses: "1 Oak St" },
    Campaign { streets: "0 Oak St" },
    Campaign { exclusions: "1 Oak St" },
    Campaign { corrections: Map.of(["Oka St"], it => (Text(it), "Oak St")) },
    Campaign { volunteers: 3 },
    Campaign { pace: Pace { house: 60 } },
    Campaign { names: ["Ada"] },
    Campaign { lock: lock_of([blocks_of("0 Oak St")]) },
  )
  tab = open_campaign(campaign)
  tab.click("Lists")
  tab.click("Clear all")
  expect tab.stored(:local, "campaign") == json.encode(campaign) and tab.is_visible("Discard")
}
