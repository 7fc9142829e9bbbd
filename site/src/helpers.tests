import csv
import json
import test_tabs { BrowserTab, css, open_blank_tab, role }
import ./rules/campaign { Campaign }
import ./rules/limit { WalkLimit }
import ./rules/volunteers { Volunteers }

pub const oak_junction = "0 Oak St, 100 Oak St"
pub const ann_and_bob: List<Text> = ["Ann", "Bob"]

// Opens the page on text that it saved earlier.
pub fn open_saved(text: Str) -> BrowserTab {
  tab = open_blank_tab()
  tab.store(:local, "campaign", text)
  tab.visit("/")
  tab
}

// Saving a campaign is much quicker than typing it.
pub fn open_campaign(campaign: Campaign) -> BrowserTab { open_saved(json.encode(campaign)) }

// Opens a small campaign, with a volunteer for each name. By default, there's one with no name.
pub fn open_town(
  addresses: Str,
  streets: Str = oak_junction,
  exclusions: Str = "",
  names: [Text] = [""],
  limit: WalkLimit? = none,
) -> BrowserTab {
  open_campaign(Campaign { addresses, streets, exclusions, volunteers: names.size, names, limit })
}

// Types the lists into their boxes, as the organizer does.
pub fn open_lists(addresses: Str, streets: Str, exclusions: Str = "") -> BrowserTab {
  // Starting from an empty campaign spares each test from planning the example town.
  tab = open_saved(`{}`)
  tab.click("Lists")
  tab.type("Addresses", addresses)
  tab.type("Junctions", streets)
  tab.type("Do not leaflet", exclusions)
  tab
}

// A village that's small enough to work out by hand. The canal cuts off the 300 block.
pub const village_streets = """
  100 Oak St, 200 Oak St, 1-49 Elm Ave
  Canal: 200 Oak St | 300 Oak St
  """

pub const village_addresses = """
  104 Oak St
  203 Oak St Apt 10
  101 oak street
  7 Elm Ave
  Apt 2, 203 Oak St
  102 Oak St
  The Old Mill
  111 Oak St
  101 Oak St.
  203 Oak St #3
  301 Oak St
  9 Ferry Rd
  8 Elm Ave
  206 Oak St
  """

pub const village_exclusions = "8 Elm Avenue\n203 Oak St Apt 3"

pub fn retype(tab: BrowserTab, list: Str, text: Str) {
  tab.click("Lists")
  tab.type(list, text)
}

pub fn open_village() -> BrowserTab {
  open_lists(village_addresses, village_streets, village_exclusions)
}

pub fn share_among(tab: BrowserTab, volunteers: Int) {
  tab.click("Territories")
  tab.type("Volunteers", "{volunteers}")
  tab.press("enter")
}

pub fn limit_to(tab: BrowserTab, minutes: Str) {
  tab.click("Territories")
  tab.type("Walk limit", minutes)
  tab.press("enter")
}

// The row is four blocks of Oak St, each of which takes just 18 minutes.
pub const row_streets = "0 Oak St, 100 Oak St\n100 Oak St, 200 Oak St\n200 Oak St, 300 Oak St\n"

pub fn twenty_on(blocks: [Int]) -> Text {
  blocks.flat_map(low => List.filled_by(20, at => "{low + at + 1} Oak St\n")).join("")
}

pub fn row_addresses() -> Text { twenty_on([0, 100, 200, 300]) }

pub fn row_for(volunteers: Volunteers, limit: WalkLimit?) -> BrowserTab {
  open_campaign(Campaign { addresses: row_addresses(), streets: row_streets, volunteers, limit })
}

// Edits the campaign as another tab would.
pub fn change_campaign(tab: BrowserTab, make_change: fn(edit Campaign)) {
  var campaign = json.try_decode<Campaign>(tab.stored(:local, "campaign") else "")
    else panic("a campaign is saved")
  make_change(edit campaign)
  tab.store(:local, "campaign", json.encode(campaign))
}

// Replaces the junctions in that way, and the addresses too if they're given.
pub fn rewrite_lists(tab: BrowserTab, streets: Str, addresses: Str? = none) {
  change_campaign(tab, it => {
    it.streets = streets
    if addresses is some(text) { it.addresses = text }
  })
}

// What Territories lists under a limit: each volunteer's total, and then their packets.
pub fn workloads(tab: BrowserTab) -> List<List<Text>> {
  tab.click("Territories")
  List.filled_by(tab.count(css(".workloads > li")), at => {
    tab.texts(css("#volunteer-{at + 1} .line")).map(line => line.replace(" Give to…", ""))
  })
}

pub fn give(tab: BrowserTab, packet: Int, who: Str) {
  tab.click("Give packet {packet} to another volunteer")
  offer = tab.texts(role(:menuitem)).first_where(text => text.starts_with("{who},"))
  tab.click(role(:menuitem, offer else panic("{who} is offered")))
}

// The row, in four packets. Ann has 1 and 2, and Ben has 3 and 4.
pub fn ann_and_ben() -> BrowserTab {
  tab = row_for(2, 20)
  tab.type("Name of volunteer 1", "Ann")
  tab.type("Name of volunteer 2", "Ben")
  tab
}

// With two volunteers, the first has all of the village on this side of the canal.
pub fn village_for(volunteers: Int) -> BrowserTab {
  tab = open_village()
  share_among(tab, volunteers)
  tab
}

// Returns the street names that reach past an edge of the map with this selector.
pub fn cut_names(tab: BrowserTab, map: Str) -> List<Text> {
  frame = tab.bounding_box(css(map))
  names = tab.texts(css("{map} .street-name"))
  expect not names.is_empty()

  var cut = List<Text>()
  for at, box in tab.bounding_boxes(css("{map} .street-name")) {
    is_whole = frame.x <= box.x
      and frame.y <= box.y
      and box.x + box.width <= frame.x + frame.width
      and box.y + box.height <= frame.y + frame.height
    if not is_whole { cut.push(names[at]) }
  }

  cut
}

// What Territories says of each street that isn't in the junctions.
pub fn unknown_streets(tab: BrowserTab) -> List<Text> {
  tab.click("Territories")
  tab.texts(css(".unknown-streets .about"))
}

pub fn read_as(tab: BrowserTab, misspelled: Str, chosen: Str) {
  tab.click("Territories")
  tab.click("Read {misspelled} as…")
  tab.click(role(:menuitem, chosen))
}

// What Lists says of each correction.
pub fn listed_corrections(tab: BrowserTab) -> List<Text> {
  tab.click("Lists")
  tab.texts(css(".corrections .about"))
}

pub fn remove_correction(tab: BrowserTab, misspelled: Str) {
  tab.click("Lists")
  tab.click("Remove the correction for {misspelled}")
}

pub const oka_addresses = "12 Oak St\n14 Oka St\n16 OKA STREET, Apt 3\n113 oka st."

// The doors in packets, the unplaced and the excluded.
pub fn totals(tab: BrowserTab) -> List<Text> {
  tab.click("Territories")
  tab.texts(css(".totals dd"))[..3]
}

// Each line that Lists warns of.
pub fn warned_lines(tab: BrowserTab) -> List<Text> {
  tab.click("Lists")
  tab.texts(css(".problems b"))
}

pub fn sheet_loads(tab: BrowserTab) -> List<Text> {
  tab.click("Sheets")
  tab.texts(css(".load b"))
}

pub fn sheet_doors(tab: BrowserTab) -> List<Text> {
  tab.click("Sheets")
  tab.texts(css(".door"))
}

// The house numbers on the first sheets, rising, as in ["1 3 10", "2"]. Looking saves nothing, as a
// download would.
pub fn doors_by_packet(tab: BrowserTab, packets: Int) -> List<Text> {
  tab.click("Sheets")
  List.filled_by(
    packets,
    at => tab.texts(css("#sheet-{at + 1} .door")).sorted_by(it => it.to_int() else 0).join(" "),
  )
}

pub fn unplaced_addresses(tab: BrowserTab) -> List<Text> {
  tab.click("Territories")
  tab.texts(css(".unplaced b"))
}

fn downloaded_rows(tab: BrowserTab) -> List<List<Text>> {
  tab.click("Sheets")
  tab.click("Download all as CSV")
  downloads = tab.downloads()
  csv.rows(downloads[downloads.size - 1].text(), ',')[1..]
}

// The Address column of a fresh download.
pub fn downloaded_addresses(tab: BrowserTab) -> List<Text> {
  downloaded_rows(tab).map(row => copy row[3])
}

// Who has each door in a fresh download, as in "Ann: 1 Oak St", sorted.
pub fn downloaded_holders(tab: BrowserTab) -> List<Text> {
  downloaded_rows(tab).map(row => "{row[1]}: {row[3]}").sorted()
}

// Each door's packet and volunteer in a fresh download, as in "1 Oak St: 2 Ann", sorted.
pub fn downloaded_packets(tab: BrowserTab) -> List<Text> {
  downloaded_rows(tab).map(row => "{row[3]}: {row[0]} {row[1]}").sorted()
}
