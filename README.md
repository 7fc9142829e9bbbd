# Walking Packets

A web page that turns a jumbled list of addresses into leaflet routes of similar effort, and prints a
sheet for each route. It has no server, and your lists stay in your browser. It's written in Stet,
whose pages are experimental.

    stet run --watch    # serves the page
    stet release        # writes the site to site/dist

## Using it

The page opens on a made-up town. Press **Use my own lists**, and go through the five stages.

1. **Lists.** Paste the addresses, the junctions, and any addresses to leave alone.
2. **Doors.** See how each line was taken apart, and which packet has it.
3. **Effort.** See the doors by block and side, and set how long houses and buildings take.
4. **Territories.** Choose the number of volunteers, name them, and set any walk limit. Click a block to give
   it to a neighbor, or correct a misspelled street.
5. **Sheets.** Print them, or download a spreadsheet.

Addresses go one to a line, as in `12 Oak St`, `Apt 3B, 14 oak street` or `20 Oak St Apts 1-24`. Each
junction is a line with the blocks that meet there, and a `|` marks a barrier that runs through it:

    100 Oak St, 200 Oak St, 1-48 Mill Ln
    Railway: 200 Oak St | 300 Oak St, 100 Elm Ave

`100 Oak St` is the numbers from 100 to 199. What's before a colon is a name, and can't be a block.
Printing, downloading or moving a block locks the territories, so that a late change to the lists doesn't
reshuffle everyone. Locking alone changes no sheet.

A line ends at a line feed, a carriage return or both, in the box and as it's read. Other separators, such as U+2028,
end none.

## With a walk limit

**Walk limit** takes whole minutes from 5 to 600. While it's empty, each volunteer has one packet. With one:

- The page makes as many packets as the town needs, and serves every cut-off area. No packet's estimate,
  before rounding, is over the limit, except that a block that's too long is a packet by itself. Any packet
  that's over says "Over the limit", on Territories and on its sheet. That holds nothing back.
- Each packet goes to one volunteer, and nobody goes without while there are blocks with doors to go round.
  The page aims first for totals within a tenth of their average, and then for few packets.
- In a fresh split, no volunteer's total exceeds another's by more than the busier one's shortest packet, and
  packets are numbered volunteer by volunteer.
- A lock keeps each packet's number, blocks and volunteer, and the limit can't be changed meanwhile. Late
  addresses, a slower pace or a moved block may put a locked packet over, and it stays whole.
- A block with doors that no locked packet has joins a packet that it meets, if that stays within the limit.
  Otherwise it starts the next packet, for the volunteer with the least to do, or the first in a tie.
- A whole packet can be given to another volunteer, which locks. The number of volunteers can change while
  locked, unless that would drop one who has a packet, and no packet changes hands.
- Packets that meet have different colors on the map.
- Sheets come volunteer by volunteer, each with its "Walk 2 of 3", and Show can pick one volunteer. With all
  packets shown, a handout list comes first, for counting out leaflets. It's held back with the sheets.

## Correcting a street

Above the unplaced list, Territories names each street that has unplaced doors and isn't in the junctions. Those
with most doors come first, and ties go alphabetically. **Read as…** offers the junctions' streets, and choosing
one makes a correction. None of that prints.

- Every address on that street is then read as on the chosen one, including lines that are pasted later. The
  sheets, the spreadsheet and the unplaced list give the chosen name. The pasted text never changes, and the page
  corrects nothing by itself.
- That goes for Do not leaflet too, so an exclusion keeps its door out whichever spelling either list has.
- A correction is for one whole street name, and several may lead to one street. A line that can't be read stays
  unplaced, as it was written.
- An apartment may be taken for part of an unknown street, as in `14 Oak Stret 3`. So where corrections make one door
  of different ones, and drop a word that has a digit or is a single letter, Lists warns of all that door's lines. They
  stay one door, and nothing is held back. There's no warning for one such line by itself, or for a word such as `Left`.
- Lists shows each correction, and can remove it. One does nothing while the junctions have the misspelled street
  or lack the chosen one, and Lists then says that it's not in use.
- Corrections are saved with the campaign, and discarded with it.
- Making or removing one neither locks nor unlocks. Under a lock it's a late change, and it hands no locked packet's
  door to another packet, except from one that only had it while a street was respelled.

## Respelling a street under a lock

Once a street is respelled in the junctions, and corrected to match, every door is in the packet that it was printed in,
with the same volunteer. That goes for several streets, corrected in any order, and with a reload in between. It also
goes for a street that was printed under a correction, once the new choice has replaced that.

- Until the last of those corrections, the doors of a packet that a respelled street ran through may be elsewhere. A
  correction may take a door from the packet that only had it meanwhile, and so too a late block that this packet
  reached only through it. Any other late block stays, even if its packet is then over the limit.
- **If the lock is saved in between, the doors stay where that put them.** A print, a download, a move, a gift and a
  change of volunteers all save it. The correction then carries only its own street's blocks, where their packet
  still reaches them. So make all the corrections before you print again.
- Only a street with unplaced doors can be corrected. One that's respelled and has none is a new street, and may leave
  its packet cut in two. So is one whose old correction is removed, and not replaced.
- If two locked streets are read as one, a block that both had stays with the packet that got it first.

## Mending a block under a lock

A new block that shares numbers with a locked block that's gone from its street stays with that block's packet. Among
several, it's the one with which it shares most numbers, or the lowest-numbered packet in a tie. So a locked block can
be widened or divided, even if that puts its packet over the limit.

- A correction that's in use carries a locked block to the chosen street in the same way, even from a packet that the
  new block had joined late. It takes no block that's locked already, or that a gone block of the chosen street passes
  on. If all of a lock's streets were respelled, it brings that lock back. A street that's respelled by hand in both
  lists is a new street.
- A block goes whole, so doors change hands if their numbers pass from one packet's block to another's. A locked block
  that's off the junctions keeps its numbers, and a neighbor that's widened over them may go to its packet.
- Once a narrowed block is saved, the numbers that it gave up are unused. A new block that has no other locked numbers
  still gets its packet by them.
- A new block that shares no numbers is a late block. If a territory is joined only through one, it's cut in two.

## When the sheets are held back

There's nothing to print or download while the lists have one of these. Sheets names each such line and how
to mend it, and the browser's own Print gives one sentence, on any stage. The other stages work on the
screen, a lock is kept, and no other warning holds anything back.

- An exclusion that has several addresses, or can't be read and has no clear building, unless it repeats an
  unreadable address line. `14 Broadway` is a second address if Broadway is listed, and `2 dogs` is a
  remark. So is `next to 14 Oak St`, but only in brackets or after a dash.
- A junction line with a `|` that isn't used. That includes one with brackets or a dash in a block, as in
  `0 Oak St | 100 Oak St (railway)`, and one with a `|` before its colon. A line that begins with `#` is a
  comment.

## The words for a door

These are known in both lists, in any letter case, and with or without a comma after the street.

| Written | Shown as |
|-|-|
| `Apt`, `Apartment`, `Unit`, `Flat`, `Suite`, `Ste`, `Spc`, `Space`, `Trlr`, `Trailer`, `#`, and `No` or `No.` before a number | `#3` |
| `Apts`, `Apartments`, `Units` or `Flats`, with a range | a door for each number |
| `Fl 2`, `Floor 2`, `2nd Fl`, `2nd floor`, `second floor` | `#Floor 2`, which isn't `#2` |
| `Room` or `Rm`, `Building` or `Bldg`, `Lot` | `#Room 3`, `#Bldg 3`, `#Lot 3` |
| `Front`, `Rear`, `Upper` or `Upstairs`, `Lower` or `Downstairs`, `Basement` or `Bsmt`, `Penthouse` or `PH` | `#Rear` and so on |
| `Rear Unit`, `Basement Apt` and their like, except in brackets or after a dash | `#Rear` and so on |

An apartment that follows another part is shown as in `#Floor 2, Apt 3`.

A word in the first four rows may run into its number, or be joined to it by a hyphen or a colon, as in
`Apt3`, `Apt-3` and `Apt: 3`. `Space` and `Trailer` need a number or a letter or two, so `Space Coast`
is a town. In brackets or after a dash, `(no 2 dogs)` and `- space 4 parking` are notes. `FL` alone, or
before a postcode, is the state.

The page can't know every word. If the first thing after the street's comma is one unknown word and a
number of one to three digits, as in `12 Oak St, Berth 4`, the line is unplaced as an unclear apartment.
Under Do not leaflet, it keeps its whole building out. That goes for a district such as `Dublin 4` too.

Anything else that's unknown after a comma is ignored as a town or a note, so lines that differ only there
are one door. The page warns where that may lose a door, or keep out its neighbors:

- In either list, if what's ignored has a known word and its number, or ends in a range, as
  `Sunny Acres Spc 4` and `Spaces 1-40` do.
- If two addresses are one door, and what's ignored has different numbers of up to four digits, as with
  `Boat Slip 4` and `Boat Slip 5`. That goes for `Cabin A` and `Cabin B` too, and for a column of ages.

There's no warning for a note in brackets or after a dash, for doors such as `Left` and `Right`, or for
one `Boat Slip 4` by itself.

## Street names

A street's type and directions are shown short, so `North Main Street` is N Main St. Its own name is in full, as in
Court St, Terrace Ave and E North St, and `Ct St` is Court St too. A direction straight before the type is the name, or
ends it, and stays as it's written. So North St and N St are different streets in all three lists, and so are Old North
Rd and Old N Rd. So too are Street Rd, Saint Rd and St Rd.

- The type is the last word that the page knows as one, such as St, Ave or Ct. With any other, a direction is short, so
  `North Loop` and `N Loop` are one street. So are `North Stret` and `N Stret`, and `North Avenue B` and `N Ave B`.
- A direction that begins a longer name is short too, so `West End Ave` is W End Ave.
- A campaign that was saved with short names keeps its lock and its corrections, under the names that its lists have.
  If its junctions have both N St and North St, a block that stood for both stays in its packet as two, as far as
  they're connected. A correction then leads to the one that places more of its buildings, or else is nearer to the
  misspelling in length, and Lists shows which. Addresses on N St are unplaced if the junctions have only North St.

## Phone numbers

Ten digits grouped three, three and four, with or without brackets, are a phone number. In either list, the line is
read as it would be without it, and without its `+1`, `1-` or extension. The groups may be parted by spaces, dashes,
periods or slashes, but not by commas or tabs.

- Any other grouping, such as `555-0123` or `5551234567`, is read as other words are. The 101 of `Apt 101 555-0123` is
  taken for an area code, so put a comma there.
- After a comma, the labels `Ph`, `Ph:`, `C:`, `H:`, `M:`, `P:`, `T:` and `W:` go with the number. Any other word is
  read as it would be alone, so `Tel` is a note, `PH` is a penthouse, and `M` is an apartment.
- A 1 and a space before the number are its country code only at the start of a column or a bracket. So
  `12 Oak St 1 (555) 123-4567` is apartment 1.

## The rules

The proofs start from the doors and junctions as the page has read them. **Reading the lists is only tested.** A
misread line can lose a door, let an excluded one through or leave a barrier out, and no rule here would notice.
Doors shows how each address was read, and REVIEWS.md has the known cases. The time estimates, and what's drawn
or printed from a plan, are only tested too.

These are proved for any territories that the page or the organizer chooses. A leg is one side of one block. The
claims are in site/src/rules, and none is only checked at run time.

| Rule | Claimed by |
|-|-|
| A door is eligible if it's listed and not excluded, and not otherwise. A repeat counts once. | `roll.eligible` |
| Excluding a plain address keeps out its whole building. Excluding `Fl 2, Apt 3` keeps out a door that's named the same, more fully, or as just `Fl 2` or `Apt 3`, but not the main door. Reading it as all of a plain house is only tested. | `roll.eligible` |
| Every eligible door is in exactly one packet or is unplaced. No other door is in either, so no excluded one is. | `Plan.new`, `excluded_doors_appear_nowhere` |
| A building is never divided: a leg that has one of its eligible doors has them all. | `Plan.new` |
| No two packets share a block. | `Plan.new` |
| Each territory is connected through the supplied junctions without crossing a barrier, and a packet's doors are all in its territory. | `Plan.new`, `Town` |
| A junction, or one side of it, is closed only if it joins two blocks that a barrier parts, or leads round a barrier at its corner. Then it always is, and its line is listed for a warning. | `Town`, `Town.new` |
| If two blocks that a barrier parts both meet a third, the page finds that way round. It finds no false ones. | `Town.way_round` |
| The lines that hold the sheets back are just those named above. Telling that a line is unused, unreadable, a repeat or has several addresses is only tested. | `hold.in_streets`, `hold.in_exclusions` |
| A packet gets all the blocks that were chosen for it, if each meets one that was chosen before it and none was chosen for an earlier packet. No door on a packet's blocks is left unplaced. | `Plan.new` |
| A walk has one leg for each side of each of its blocks. A leg has only that side's doors, with odd numbers rising and even numbers falling. Which end of a block has the low numbers isn't proved. | `Plan.new` |
| Each leg begins at the corner where the last one ended, on the same side of any barrier. At a turning in the middle of a block, the leg may have a way to its start instead, which stays in the territory and crosses no barrier. | `Plan.new`, `Trail` |
| The unplaced list has a row for each unplaced door and each unreadable line, and no others. Leaving off the unreadable lines that are excluded is only tested. | `report.unplaced` |
| Grouping a leg's doors by building keeps them all, in order. | `stops` |

site/src/app.stet proves that the page starts no printing and no download until it has checked that the sheets
aren't held back. What the browser's own Print gives is only tested.

The rules below for locks, moves and splits are about choosing each packet's blocks. That the packet then gets all
of those blocks, and that a lock is saved and read back whole, are only tested. So is laying an interim over it.

Locks and moves. A territory is *intact* if each of its blocks meets one that it took earlier. What happens to one
that isn't, as after a change to the junctions, is only tested. A divided block may leave it so.

| Rule | Claimed by |
|-|-|
| After a late change, an intact locked territory keeps each of its blocks that has doors. A late block counts as locked only once it's saved, as by the next print. | `locked.refitted`, `locked.refitted_within` |
| A new block joins the lock of the packet that the rules for mending give it to. So one that's divided, or widened into numbers that no other packet has, joins its own. No packet's lock loses a block that way, or gains one that's locked already or shares none of its numbers. That no second packet gets it, and what's saved of the old block, are only tested. | `succession.carried` |
| Among intact territories, an accepted move gives the block to the chosen packet, takes no other block with doors from anyone, and leaves them all connected. | `handover.moved` |

With a walk limit, all of the above still applies, and so does this:

| Rule | Claimed by |
|-|-|
| In a fresh split, every block with doors is in a packet, and a packet is over the limit only if it's a single block. | `split.settled` |
| In a fresh split, each packet has a volunteer, and packets are numbered volunteer by volunteer. No volunteer's total exceeds another's by more than the busier one's shortest packet. | `split.settled` |
| After a late change, every block with doors is in a packet. A locked packet keeps its number, and its volunteer if they're still there. A packet that's over the limit has gained no block since it was saved, apart from mended ones and its own that came back, or is a new one of a single block. | `locked.refitted_within` |
| A packet counts as over the limit exactly when its estimate is over, by however little. It's listed under its own volunteer, and no other. | `report.summaries`, `report.workloads` |
| Packets that meet get different places in the palette. That those look different isn't proved. | `shading.distinct` |

With corrections:

| Rule | Claimed by |
|-|-|
| A saved correction is in use exactly when the junctions have its chosen street and lack the misspelled one. So it never changes a door that already has a block. | `correction.in_use`, `placed_doors_stay` |
| A correction puts each door of the misspelled street on the chosen one, and changes nothing else in the list. It replaces all that was read as the street, so an apartment that was taken for part of that, as in `14 Broadway 3B`, is lost. The warning for that is only tested. | `Listing.corrected` |
| A door stays excluded when it and its exclusion are corrected alike. But the page also reads the exclusions afresh after a correction, and that's only tested. One that kept a door out as a guess can then stop doing so. | `excluded_doors_stay_out` |
| When a correction carries a block, a packet whose saved blocks are intact again is given all of them, and no other packet is left with one that it wasn't locked with too. Each territory is connected, and is handed only blocks that it was locked with. Telling that a block was carried, keeping the printed lock until then, and saving this answer are only tested. | `reunion.reunited` |
| The streets that are named are just those that have unplaced doors and aren't in the junctions, each with its count, and most doors first. The order of ties is only tested. | `correction.unknown_streets` |

That both lists get the same corrections, and that a correction moves no other door of a locked packet, are only tested.

The rest is only tested. Made-up towns, which have barriers, corners written in pairs, turnings in the
middle of blocks and few or many doors, try these:

- That the search proposes territories which a plan keeps whole, and leaves a door unplaced only if it has
  no block, or there's no limit and there are more cut-off areas than volunteers. The proofs alone would
  allow a search that proposed nothing.
- That under a limit, nobody goes without while there are blocks to go round. That a late block joins a packet
  that has room, and otherwise starts one for the least busy volunteer.
- That locking alone changes no territory, even a second time after a late change. That saving a lock and
  looking it up loses nothing, that a block keeps its volunteer whichever addresses are listed at each
  lock, and that a locked territory that's cut in two keeps some of its doors.
- That every printed door keeps its volunteer as blocks are divided, widened, narrowed and respelled with a correction,
  whether or not the lock is saved in between. site/src/locks.tests tries that on the page.
- That every printed door is back in its packet once several streets are respelled and corrected, in any order and more
  than once, and that no other correction or removal moves a door meanwhile. That's site/src/respelling.tests.
- That a lock or a move leaves territories which a plan keeps whole, so that no other packet takes a block
  that was kept. That every move that's allowed is accepted.
- That once locked packets are saved as they stand, no change of doors takes a block from them. Fixed cases try
  that a correction saves them when it has to, which is what keeps it from moving a locked packet's door.
- The passing of each stage's answer to the next, and on to the sheets, the spreadsheet and the unplaced
  list. site/src/session.tests plays sessions of late addresses, exclusions, barriers, lines that hold the
  sheets back, downloads and reloads on the page, and compares all three with a plain model. Six more
  sessions also print, move blocks and correct a street. Others have a limit, give packets away and add
  volunteers, and check the marks, and that the sheets, the handout list and the spreadsheet agree on who has what.

And these have tests of their own, mostly on fixed cases:

- Reading the lists, which includes knowing that two spellings are one address, and which unreadable
  lines an exclusion covers. Generated lists try the words for an apartment or a floor, with each way of
  joining and placing them, and try that a line with several doors is read whole or refused. The page
  warns of an exclusion that it can't read or that matches nothing. The proofs alone would allow a reader
  that refused every exclusion, so generated lines try that one keeps its door out with many kinds of remark
  after it, and that a second address on its line is noticed. They try that a phone number changes nothing in either
  list, and that a plain house is kept out by an exclusion that names a door. Other lines try a door's parts, quadrants and postcodes.
- That every line of a list is read, however it ends. That streets which are made up from directions, names and types
  are shown and told apart in all three lists, and that an older campaign's lock and corrections still name them.
- Which lines are warned of when corrections make one door of them.
- That corrections are saved, removed and discarded, don't print, and leave the pasted text alone. Generated
  lists try that they come to the same as mending both lists by hand.
- The estimates and the balance. Each walk in the example is within a tenth of the average, but no
  bound holds for every town. Under a limit, sixty small towns are compared with trying every split, and
  test/large_town.py tries grids of 11,040 and 20,755 doors.
- Refusing a limit, or a number of volunteers that would drop one who has a packet.
- Merging the lines that describe one corner, and putting a block's corners in order. The order of the
  legs: out along one side of a street, and back along the other.
- Finding a door's block for the search, a lock or a move, which is how they know that a block has doors.
- The maps, the warnings, the directions on a sheet, and all else that the screen shows.

## Where the brief was silent

- A barrier wins over a line that joins the same blocks. That corner is closed and reported.
- Blocks are at one corner if a line names them all, or if each two of them have a line to themselves. If a
  barrier there parts one block from a third, a line that joins it to a block that isn't so parted is
  closed and reported too. So `A, B` and `B, C` with `A | C` are no way from A to C.
- Nothing else is closed. If two blocks that a barrier parts both meet a third at open corners, as with
  `A, X, Y` and `B, X, Y` and `A | B`, the barrier's line gets a warning that names the three.
- The lists don't say between which houses a turning in the middle of a block is, so a leg is still a whole
  side. A leg that doesn't begin at the corner where the last one ended says which blocks to walk along first.
- A locked territory that's cut in two keeps the part with doors that takes longer. It keeps a block whose
  doors or junctions are off the lists for a while, even if the sheets are printed meanwhile.
- Under a limit, a volunteer with no name is "Volunteer 2" and so on, in the spreadsheet too. Its rows go by
  packet number, whoever has the packets.
- A late block that two packets have room for goes to the less busy volunteer. It doesn't reach a packet
  through a block with no doors, unless the packet has that. Late blocks start packets in the junctions' order.
- Where a late block goes is saved at the next print, download, move, gift or change of volunteers. Until
  then, another late change may give it another packet, number or volunteer.
- A locked packet that has lost all its doors keeps its number and its volunteer, who can't be dropped until
  it's given away. It has no sheet, isn't on the handout list, and doesn't count in "Walk 2 of 3".
- While the junctions have none of a lock's blocks, mended or not, nothing is locked. Changing the limit then discards
  that lock. If a volunteer is dropped then, their packets go to the least busy when the lock comes back.
- If making or removing a correction would take a door from a locked packet, the locked packets are first saved as
  they stand. That can happen to a late block that has joined one, or to one that's cut in two. Otherwise a
  correction saves no packet, so one that a late block has started may still be renumbered or dealt again.
- The page can't tell a respelled street from one that's gone. So while the junctions lack a street that the lock names,
  that saving is only an interim one. A packet gets its locked blocks back as soon as it can reach them, whether by a
  correction, by spelling the street back or by removing a barrier. A packet that's cut meanwhile may keep its shorter part.
- A street has one correction. If that's not in use, a new choice replaces it. One never leads on to another.
- A street's count leaves out repeats, excluded doors and unreadable lines. `2nd Ave` comes before `10th Ave`.
- A line that could mean two things, such as `12-14 Oak St`, is unplaced and not guessed at. So is one with
  several doors that aren't one range, such as `Apts 1-3, 7`, `Front and Rear` or `12 Oak St, and 14 Oak St`.
- An exclusion that can't be read gives a warning. If its building is clear, as in `12 Oak St Apt 3 dog`,
  it keeps all of that building out until it's mended. That withholds the neighbors' leaflets meanwhile.
- If no address has an exclusion's street, it keeps out each listed building whose number and whole street it
  begins with, and warns. So `12 Oak St dog` keeps out 12 Oak St.
- An exclusion that names a door, in a building that's listed only as a plain house, keeps that house out, and warns.
  A year in brackets, as in `12 Oak St (2026)`, needs no warning there. If the building has apartments listed, even
  unclear ones, an exclusion for one that isn't listed keeps nothing out, and warns.
- That works in either spelling of a corrected street, though a correction for `Oak` doesn't make `12 Oak Ave`
  keep out a door that's listed as `12 Oak St`. If only a correction gives an address the exclusion's street, the
  exclusion goes on keeping out what it begins with, unless its own building is now listed.
- After a comma, whatever begins like an apartment or a floor is taken for one. So `No 3 and 4` and
  `2nd floor is vacant` are unclear apartments.
- A door's building, lot, floor, apartment and room may come in any order, so `Fl 2, Apt 3` and `Apt 3, Fl 2`
  are one door. Excluding `Fl 2` or `Apt 3` alone keeps it out, and excluding it keeps out a plain `Apt 3` or `Fl 2`.
- Addresses are taken to be in one town, with the number before the street, and odd and even numbers
  on opposite sides. A town or a postcode after a comma is ignored, unless it looks like `Berth 4` or `2719`.
  That goes for a whole British postcode such as `RM1 1AA`, though `Rm1` alone is a room.
- `NE`, `NW`, `SE` or `SW` by itself, straight after the street's comma, belongs to the street, as if there
  were no comma. So do `N.W.` and `Northwest`. After a town, an apartment or another quadrant, it's ignored.
- A word of up to four characters with a digit in it is an apartment after a street's type, even with a direction
  between, as in `14 Oak St NW 3B` and `14 Oak St N 3`. `County Rd 9` and `State Rd 9` are streets. A correction that
  was saved for "Oka St NW 3b" so has no doors left, and Oka St NW needs one of its own.
- The lists have no coordinates, so a map is a diagram, and may be turned or mirrored. It names all of its
  own blocks, and the nearby ones whose names fit whole.

## Limits

Exclusions:

- A remark that looks like a door, as in `12 Oak St front gate` or `12 Oak St (2026)`, is read as one where the building
  has apartments listed. If that door isn't, the line keeps nothing out, and warns. So does `12 Oak St dog` if some
  address is on "Oak St Dog".
- A second house with no street is noticed only after `and`, `also`, `plus`, `&` or `+`, with nothing after
  it. So `12 Oak St to 16` keeps out only 12 and warns, and `12 Oak St, and 14 next door` doesn't even warn.
- An unreadable address leaves the unplaced list only if an exclusion repeats it, or if just its apartment
  is unclear and its whole building is excluded. A repeat of a line with several addresses keeps out that
  line and its first building, and warns, but not a second house that's also listed by itself.

Addresses:

- `Left` and `Right` after a comma are one door, with no warning. A column of initials, or the town of
  `Flat Rock`, is read as an apartment. So is a postcode of four digits straight after the street.
- Numbered roads such as `N Avenue 54` and `Township Rd 9` are read as apartments of "N Ave" and "Township Rd", and a
  correction can then put their houses on the wrong street. `8 Mile Rd` can't be read at all.
- In any list, an invisible character such as U+200E makes another street or door. It can defeat an exclusion or a
  barrier, or give a door two leaflets, and not always with a warning.

Junctions:

- Corrections don't apply to the junctions, where a misspelled street counts as a real one.
- A misspelled block on a barrier line, or one with a bare remark as in `100 Oak St railway`, is taken for
  another block. That bars nothing and holds nothing back. It warns, unless it's written alike on two lines, or an
  address is on it. A remark on a line with no barrier makes another block too, with no warning.
- A real triangle of streets that's written in pairs is closed if it has a barrier. To keep it open, name one
  more block at any of its corners. The barrier then gets the warning about a way round.
- The junctions say which end of a block has the low numbers only where a street carries on. For a street of
  one block it's a guess, so its doors may be listed from the far end. On a street that runs in a ring, a sheet may
  jump a block without saying so.

Territories:

- A move can't always be undone without unlocking.
- A block is never shared, so one huge block can make the split uneven, and balance has no bound.
- With no limit, each cut-off area gets a volunteer, however small it is, before any area gets a second.
- With a limit, neither totals within a tenth nor the fewest packets is promised. Long blocks, or too few for
  the volunteers, can rule out the first, and the search can miss either where it's possible. If it finds no
  fair split, it still adds packets where that brings the totals closer. Nothing is rebalanced while locked.
- A volunteer's packets may be far apart, and one may be much shorter than the limit. To have fewer packets,
  one may also take in empty blocks that two packets wouldn't have to walk.
- The estimate leaves out the walking that a sheet gives as "First walk along", and getting to a packet. So
  does the limit.
- A lock that an older version of the page saved may give other leg numbers.

## The code

site/src/rules has the stages as plain functions, and site/src/map works out the diagram. desk.stet
holds the state and chains the stages, and site/src/views draws them. To check it all, run
`stet prove --thorough` and `stet test --thorough --scripts`, which needs Chromium and Python.

It uses Stet's look, tabs, dialog, menus, toasts, tooltips, icons, uploads, data_table, code_view and zoomable.
It leaves out sortable, since a walk's order comes from the streets and a block can only move to a
neighbor. It also leaves out panes, since the map zooms and has to stack above the list on a phone.
The handout list isn't a data_table, which draws one page or the rows in view, since all of it has to print.
"Read as…" is a menu and not a combobox, since it's one choice from a fixed list, and typing finds a street there too.
