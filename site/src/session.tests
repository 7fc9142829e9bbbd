// Plays an organizer's session in a made-up town, and after each act compares all that the page
// hands out with a plain model, which never reads an address.
import csv
import random { Rng }
import test_tabs { BrowserTab, css }
import ./helpers { change_campaign, give, open_campaign, read_as, share_among }
import ./rules/block { Block }
import ./rules/campaign { Campaign }
import ./rules/effort { duration }
import ./rules/limit { WalkLimit }
import ./rules/made_up { Crew }
import ./rules/street_list { StreetList }

with test_tabs

// A house has no floor and no unit, and as an exclusion stands for its whole building.
data Home { number: Int, street: Text, floor: Int? = none, unit: Int? = none }

fn Home.building(self) -> Home { Home { number: @number, street: @street } }

fn Home.label(self) -> Text {
  "{@number} {@street}" + match (@floor, @unit) {
    (some(floor), some(unit)) => " #Floor {floor}, Apt {unit}"
    (some(floor), none) => " #Floor {floor}"
    (none, some(unit)) => " #{unit}"
    (none, none) => ""
  }
}

fn Home.has_parts_of(self, other: Home) -> Bool {
  (other.floor is none or other.floor == @floor) and (other.unit is none or other.unit == @unit)
}

fn Home.covers(self, home: Home) -> Bool {
  if self == home.building() { return true }
  @building() == home.building()
    and home != home.building()
    and (@has_parts_of(home) or home.has_parts_of(self))
}

fn Home.unclear_line(self) -> Text { "{@label()} Apts A-F" }

fn Home.scrawled(self, edit rng: Rng) -> Text {
  house = "{@number} {if rng.chance(0.5) { @street.lower_ascii() } else { copy @street }}"
  floor = if @floor is some(number) { ", Fl {number}" } else { "" }
  unit = @unit else return house + floor
  ["{house} Apt {unit}", "Unit {unit}, {house}", "{house}, #{unit}"][rng.below(3)] + floor
}

// Each address on a sheet or the unplaced list, with the heading of its page.
type Places = Map<Text, Text>

type Act =
  | add_homes
  | exclude_door
  | exclude_building
  | garble
  | relent
  | add_barrier
  | correct
  | move
  | give_away
  | recruit
  | download
  | print
  | reload

data Session {
  tab: BrowserTab,
  rng: Rng,
  blocks: List<Block>,
  volunteers: Int,
  limit: Int?,
  listed: List<Home> = [],
  excluded: List<Home> = [],
  // The buildings that are also on a line whose apartments can't be read.
  unclear: List<Home> = [],
  // The packets that a lock has promised, until the junctions change or a block is moved.
  promised: Places = Map(),
  // The volunteer that a lock has promised each packet to, whatever becomes of the lists.
  holders: Map<Text, Text> = Map(),
}

test "late changes reach the sheets, the spreadsheet and the unplaced list, in any town" (
  seed: u32,
  volunteers: Crew,
) {
  set_time_limit(120s)
  play_session(seed, volunteers, none, quick_acts())
}

// These have many more sheets to read, so there are fewer of them.
test "with a limit, they reach the handout list too, and all agree on who has what" {
  set_time_limit(120s)
  seed = each(0..32)
  play_session(seed, 1 + seed % 4, 5 + seed, quick_acts())
}

fn quick_acts() -> List<Act> {
  Act.all.filter(act => act is not :correct | :move | :print | :give_away | :recruit)
}

// The other acts need Chromium, where a session takes several seconds, so there are only a few.
test "the same holds when blocks are moved by hand and the sheets are printed" {
  set_time_limit(240s)
  play_session(each(0..6), 3, none, quick_acts() + [Act.print, :move, :move, :move, :correct])
}

test "with a limit, it also holds when packets are given away and volunteers join" {
  set_time_limit(240s)
  seed = each(0..6)
  play_session(seed, 2, 8 + 3 * seed, Act.all.list() + [Act.move, :give_away])
}

fn play_session(seed: Int, volunteers: Crew, limit: WalkLimit?, take acts: List<Act>) {
  streets = made_up.streets(seed)
  tab = open_campaign(Campaign { streets, volunteers, limit })
  tab.click("Sheets")

  blocks = StreetList.read(streets).blocks + [Block { street: "Ferry Rd", low: 0, high: 99 }]
  var session = Session { tab, rng: random.new(seed), blocks, volunteers, limit }
  session.rng.shuffle(edit acts)
  for act in [Act.add_homes, :add_homes] + acts + [Act.download] {
    session.play(act)
    session.check()
    if limit is some(minutes) { session.check_dealing(minutes) }
  }
}

fn Session.play(edit self, act: Act) {
  match act {
    :add_homes => @add_homes()
    :exclude_door => @exclude(@any_home())
    :exclude_building => @exclude(@any_home().building())
    :garble => @garble()
    :relent => @relent()
    :add_barrier => @add_barrier()
    :correct => @correct()
    :move => @move_a_block()
    :give_away => @give_away()
    :recruit => @recruit()
    :download | :print => @hand_out(act)
    :reload => {
      before = @tab.texts(css(".paper"))
      @tab.reload()
      @tab.click("Sheets")
      expect @tab.texts(css(".paper")) == before
    }
  }
}

fn Session.check(self) {
  shown = @shown()
  eligible = @listed.filter(home => not @excluded.any(exclusion => exclusion.covers(home)))
  unread = @unclear.filter(home => not @excluded.has(home)).map(home => home.unclear_line())
  labels = Set.of(eligible.map(home => home.label())).keys()
  expect shown.map(((label, _)) => label).sorted() == (labels + unread).sorted()

  places = Places.of(shown, it => it)
  for home in eligible {
    place = places.get(home.label())
    expect @promised.get(home.label()) is none or @promised.get(home.label()) == place

    // A block is never shared, and so nor is a building.
    for other in eligible {
      if (other.street, other.number / 100) == (home.street, home.number / 100) {
        expect places.get(other.label()) == place
      }
    }
  }
}

// What's at the top of a sheet, under a limit.
data Heading { packet: Text, who: Text, walk: Text }

fn Session.headings(self) -> List<Heading> {
  names = @tab.texts(css(".who h3"))
  var found = List<Heading>()
  for at, line in @tab.texts(css(".walk")) {
    (packet, walk) = line.cut_text(" · ")
    found.push(Heading { packet, who: names[at], walk: walk else "" })
  }

  found
}

// Works out each sheet's estimate from its legs and the model's homes, at the usual pace.
fn Session.check_dealing(self, limit: Int) {
  (headings, places) = (@headings(), Places.of(@shown(), it => it))
  expect not @tab.texts(css(".unplaced li")).any(line => line.contains("cut off"))
  expect headings == headings.sorted_by(it => (it.who[..], number_of(it.packet)))

  var lines = List<Text>(), totals = Map<Text, (Int, Int)>()
  for heading in headings {
    own = headings.filter(other => other.who == heading.who)
    expect heading.walk
      == "Walk {own.count(it => number_of(it.packet) <= number_of(heading.packet))} of {own.size}"
    expect (@holders.get(heading.packet) else heading.who) == heading.who

    sheet = "#sheet-{number_of(heading.packet)}"
    legs = @tab.count(css("{sheet} li"))
    homes = Set.of(@listed.filter(home => places.get(home.label()) == heading.packet)).keys()
    flats = Set.of(homes.filter(home => home != home.building()).map(home => home.building()))
    seconds = 90 * legs
      + 180 * flats.size
      + homes.sum(home => if flats.has(home.building()) { 15 } else { 45 })
    expect (@tab.count(css("{sheet} .over")) == 1) == (seconds > 60 * limit)
    expect seconds <= 60 * limit or legs == 2 or @holders.has(heading.packet)

    lines.push("{heading.packet}: {load(homes.size, seconds)}")
    (leaflets, time) = totals.get(heading.who) else (0, 0)
    totals[heading.who] = (leaflets + homes.size, time + seconds)
  }

  expect @tab.texts(css(".handout li")) == lines
  expect @tab.texts(css(".handout section header"))
    == totals.map((who, total) => "{who} {load(total.0, total.1)}")
}

fn number_of(name: Str) -> Int { name.cut(' ').1?.to_int() else panic("it ends in a number") }

fn place_of(page: Str) -> Int {
  if page == "Unplaced" { Int.max_value() } else { number_of(page) }
}

fn load(leaflets: Int, seconds: Int) -> Text {
  "{leaflets.with_noun("leaflet", "leaflets")}, {duration(seconds)}"
}

// Reads the addresses off the sheets and the unplaced list, in order, each with its page's heading.
fn Session.shown(self) -> List<(Text, Text)> {
  var found = List<(Text, Text)>(), page = "", street = "", building = ""
  for text in @tab.texts(css(".paper h3, .walk, li h4, .building b, .door, .unplaced b")) {
    // Under a limit, a sheet's packet is on the line below its heading.
    if text.starts_with("Volunteer ") or text == "Handout list" { continue }
    if text.starts_with("Packet ") or text == "Unplaced" {
      page = text.cut_text(" · ").0
    } else if page == "Unplaced" {
      found.push((text, page))
    } else if text.ends_with(" side") {
      street = text.cut(',').0.cut(' ').1 else ""
    } else if text.strip_prefix("Building ") is some(number) {
      building = "{number.replace(":", "")} {street}"
    } else if text == "Main door" {
      found.push((building, page))
    } else {
      found.push(
        (if text.starts_with("#") { "{building} {text}" } else { "{text} {street}" }, page)
      )
    }
  }

  found
}

fn Session.change(self, make_change: fn(edit Campaign)) { change_campaign(@tab, make_change) }

fn Session.any_home(edit self) -> Home { @listed[@rng.below(@listed.size)] }

// There are few numbers to choose from, so that homes repeat and share buildings.
fn Session.add_homes(edit self) {
  var lines = ""
  for _ in 0..4 {
    block = @blocks[@rng.below(@blocks.size)]
    for _ in 0..3 {
      unit: Int? = if @rng.chance(0.5) { @rng.between(1, 3) } else { none }
      floor: Int? = if @rng.chance(0.25) { @rng.between(1, 2) } else { none }
      home = Home { number: block.low + @rng.between(1, 2), street: block.street, floor, unit }
      lines.add("{home.scrawled(edit @rng)}\n")
      @listed.push(home)
    }
  }

  building = @any_home().building()
  @unclear.push(building)
  @change(it => it.addresses.add("{lines}{building.unclear_line()}\n"))
}

fn Session.exclude(edit self, home: Home) {
  line = home.scrawled(edit @rng)
  remark = if home == home.building() and @rng.chance(0.5) { " dog" } else { "" }
  @change(it => it.exclusions.add("{line}{remark}\n"))
  @excluded.push(home)
}

// Adds a line that holds the sheets back, and takes it away again.
fn Session.garble(edit self) {
  saved = @tab.stored(:local, "campaign") else panic("a campaign is saved")
  (first, second) = (@any_home().label(), @any_home().building().label())
  if @rng.chance(0.5) {
    @change(it => it.exclusions.add("{first}, and {second}"))
  } else {
    @change(it => it.streets.add("\n0 Ferry Rd | 100 Ferry Rd (river)"))
  }

  expect @shown() == [] and @tab.is_disabled("Download all as CSV")
  @tab.store(:local, "campaign", saved)
}

fn Session.relent(edit self) {
  @change(it => it.exclusions.clear())
  @excluded = []
}

fn Session.add_barrier(edit self) {
  line = @rng.sample(@blocks, 2).map(block => "{block.low} {block.street}").join(" | ")
  @change(it => it.streets.add("\n{line}"))
  @promised = Map()
}

// Adds homes on a street that both lists misspell, and corrects it.
fn Session.correct(edit self) {
  known = @blocks[..@blocks.size - 1]
  street = known[@rng.below(known.size)].street
  misspelled = "Wrong {street}"
  var lines = "", exclusion = ""
  for block in known.filter(block => block.street == street) {
    for house in 1..=4 {
      home = Home { number: block.low + house, street }
      line = Home { ..home, street: misspelled }.scrawled(edit @rng)
      lines.add("{line}\n")
      @listed.push(home)
      if @rng.chance(0.25) {
        exclusion.add("{line}\n")
        @excluded.push(home)
      }
    }
  }

  // This one has no block, so the street has a door to name whatever is excluded.
  @listed.push(Home { number: 9999, street })
  @change(it => {
    it.addresses.add("{lines}9999 {misspelled}\n")
    it.exclusions.add(exclusion)
  })

  @tab.click("Territories")
  was_locked = @tab.is_visible("Unlock")
  read_as(@tab, misspelled, street)
  expect @tab.is_visible("Unlock") == was_locked
  @tab.click("Sheets")
}

// Gives away the first block that can move, which takes its own doors and no others.
fn Session.move_a_block(edit self) {
  var expected = Places.of(@shown(), it => it)
  headings = @headings()
  @tab.click("Territories")
  for home in @listed {
    if not (expected.get(home.label()) else "").starts_with("Packet") { continue }
    low = home.number / 100 * 100
    @tab.press_in("{low}–{low + 99} {home.street}", "enter")
    takers = @tab.texts(css(".offers .packet-number"))
    if takers.last() is some(taker) { @tab.click("Give it to packet {taker}") }
    @tab.press_in("{low}–{low + 99} {home.street}", "escape")
    taker = takers.last() else continue
    for other in @listed {
      is_moved = other.street == home.street and low <= other.number <= low + 99
      if is_moved and expected.has(other.label()) { expected[other.label()] = "Packet {taker}" }
    }

    @promised = Map()
    @promise(expected, headings)
    break
  }

  @tab.click("Sheets")
  expect Places.of(@shown(), it => it) == expected
}

// Gives a packet to the next volunteer, which changes no door's packet.
fn Session.give_away(edit self) {
  (places, headings) = (Places.of(@shown(), it => it), @headings())
  given = @rng.choice(headings) else return
  taker = "Volunteer {number_of(given.who) % @volunteers + 1}"
  @tab.click("Territories")
  give(@tab, number_of(given.packet), taker)
  @tab.click("Sheets")
  @promise(places, headings)
  @holders[given.packet] = taker
}

// A newcomer changes nothing that's locked.
fn Session.recruit(edit self) {
  papers = @tab.texts(css(".paper"))
  @volunteers += 1
  share_among(@tab, @volunteers)
  is_locked = @tab.is_visible("Unlock")
  @tab.click("Sheets")
  if is_locked {
    expect @tab.texts(css(".paper")) == papers
    @promise(Places.of(@shown(), it => it), @headings())
  }
}

// Printing and downloading both lock the territories, and leave every word on the sheets as it was.
fn Session.hand_out(edit self, act: Act) {
  (papers, shown) = (@tab.texts(css(".paper")), @shown())
  if act == :print {
    @tab.set_printing(true)
    @tab.set_printing(false)
  } else {
    @tab.click("Download all as CSV")
    downloads = @tab.downloads()
    rows = csv.rows(downloads[downloads.size - 1].text(), ',')[1..]

    // The spreadsheet goes by packet number, whoever has the packets.
    by_packet = shown.sorted_by(((_, page)) => place_of(page))
    expect rows.map(row => (row[3], if row[0] == "Unplaced" { row[0] } else { "Packet {row[0]}" }))
      == if @limit is none { shown } else { by_packet }

    holders = Map.of(@headings(), it => (copy it.packet, copy it.who))
    for row in rows { expect row[1] == (holders.get("Packet {row[0]}") else "") }
  }

  expect @tab.texts(css(".paper")) == papers
  @promise(Places.of(shown, it => it), @headings())
}

// An earlier promise stands, even for a door that's excluded just now.
fn Session.promise(edit self, places: Places, headings: [Heading]) {
  for heading in headings { @holders[heading.packet] = heading.who }
  for label, place in places {
    if place != "Unplaced" { @promised[label] = place }
  }
}
