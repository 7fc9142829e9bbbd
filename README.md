# Walking Packets

Walking Packets is a web page for the organizer of a leaflet drop, such as an election campaign's. You paste in a
jumbled list of addresses, and say which street blocks meet. The page shares the doors among your volunteers in walks
of similar effort, and prints a sheet for each walk, which goes up one side of a street and back down the other.

It has no server, and your lists stay in your browser. It's written in Stet, whose pages are experimental.

    stet run --watch    # serves the page
    stet release        # writes the site to site/dist

## From the lists to the sheets

The page opens on a made-up town, and has a tab for each of five stages. Press **Use my own lists** to empty it.

**1. Under Lists, paste the three lists.** The first is **Addresses**, with one on each line, in any order.

```
7 Elm Ave
102 Oak St
12 oak street
15 Oak St Apts 1-4
3 Oak St
8 Elm Avenue
101 Oak St
14 Oak St
205 Oak St
12 Oak St
21 Mill Ln
202 Oak St
9 Ferry Rd
```

The second is **Junctions**, with a line for each corner that names the blocks which meet there. `100 Oak St` is the
block with the numbers from 100 to 199, and `1-48 Mill Ln` gives its own range. A `|` marks a barrier, which no walk
may cross.

```
0 Oak St, 100 Oak St
0 Oak St, 0 Elm Ave
0 Elm Ave, 1-48 Mill Ln
Railway: 100 Oak St | 200 Oak St, 1-48 Mill Ln
```

The third is **Do not leaflet**, and each of its lines is called an *exclusion*.

```
14 Oak St (dog)
15 Oak St Apt 2
```

**2. Under Doors, check how each line was read.** Here, the second 12 Oak St is a duplicate, and gets no second leaflet.

**3. Under Effort, set how long things take.** The example keeps the usual pace. That allows 45 seconds for a house, 180
for getting into a building, 15 for each apartment, and 90 for walking one side of a block.

**4. Under Territories, set Volunteers to 2,** leave Walk limit empty, and type the names Ann and Bob beside packets 1
and 2. A *packet* is the doors of one walk, and its *territory* is the blocks that they're on. Here you can also click a
block on the map to move it to a neighboring packet, or correct a misspelled street.

**5. Under Sheets, press Print,** or download the same walks as a spreadsheet. Each sheet has a map, and then its *legs*,
each of which is one side of one block. A door that's in no packet is *unplaced*, and is listed last with the reason.

```
Ann       7 leaflets, about 13 min
1  Up Oak St, odd side      0–99, from Elm Ave     3  Building 15: #1 #3 #4
2  Up Oak St, odd side      100–199                101
3  Down Oak St, even side   100–199, from Mill Ln  102
4  Down Oak St, even side   0–99                   12

Bob       5 leaflets, about 13 min
1  Up Elm Ave, odd side     0–99, from Oak St      7
2  Up Mill Ln, odd side     1–48, from Elm Ave     21
3  Up Oak St, odd side      200–299, from Mill Ln  205
4  Down Oak St, even side   200–299                202
5  Down Mill Ln, even side  1–48, from Oak St      No doors. Walk on.
6  Down Elm Ave, even side  0–99, from Mill Ln     8

Unplaced
9 Ferry Rd    Ferry Rd isn't in the junctions
```

Printing also [locks](#the-lock) the territories, so that a late change to the lists doesn't reshuffle everyone.

## What's proved, and what's only tested

The proofs start from the doors and junctions as the page has read them. From there, these hold for every town, however
its territories were chosen:

- Each listed door that isn't excluded is in exactly one packet, or is unplaced. An excluded door is in neither place.
- A building is never divided, and no two packets share a block.
- Each territory is connected through the junctions without crossing a barrier, and its walk has each side of each of
  its blocks once.

It's also proved that a fresh split keeps to a walk limit, apart from single blocks that are too long. So are the main
steps by which a lock keeps its blocks, though the lock from end to end is only tested.

**Reading the lists is only tested.** A misread line can lose a door, let an excluded one through or leave a barrier
out, and no proof would notice. So look over Doors and the warnings under Lists, and see [Limits](#limits) for the known
cases. The time estimates, how evenly the work is shared, and all that's drawn or printed are only tested too.
[The claims and tests](#the-claims-and-tests) has the details.

## Reading the lists

In all three lists, a line ends at a line feed, a carriage return or both. Other separators, such as U+2028, end none.

### Addresses

Addresses are taken to be in one town, with the number before the street, and with odd and even numbers on opposite
sides. `Apt 3B, 14 oak street` is one door, and `20 Oak St Apts 1-24` is 24. A line that could mean two things, such as
`12-14 Oak St`, is unplaced and not guessed at. So is one with several doors that aren't one range, such as
`Apts 1-3, 7`, `Front and Rear` or `12 Oak St, and 14 Oak St`.

The words for a door are known in the addresses and the exclusions, in any letter case, and with or without a comma
after the street.

| Written | Shown as |
|-|-|
| `Apt`, `Apartment`, `Unit`, `Flat`, `Suite`, `Ste`, `Spc`, `Space`, `Trlr`, `Trailer`, `#`, and `No` or `No.` before a number | `#3` |
| `Apts`, `Apartments`, `Units` or `Flats`, with a range | a door for each number |
| `Fl 2`, `Floor 2`, `2nd Fl`, `2nd floor`, `second floor` | `#Floor 2`, which isn't `#2` |
| `Room` or `Rm`, `Building` or `Bldg`, `Lot` | `#Room 3`, `#Bldg 3`, `#Lot 3` |
| `Front`, `Rear`, `Upper` or `Upstairs`, `Lower` or `Downstairs`, `Basement` or `Bsmt`, `Penthouse` or `PH` | `#Rear` and so on |
| `Rear Unit`, `Basement Apt` and their like, except in brackets or after a dash | `#Rear` and so on |

- A word in the first four rows may run into its number, or be joined to it, as in `Apt3`, `Apt-3` and `Apt: 3`.
- A door's parts may come in any order, so `Fl 2, Apt 3` and `Apt 3, Fl 2` are both `#Floor 2, Apt 3`.
- A word of up to four characters with a digit in it is an apartment after a street's type, even with a direction
  between, as in `14 Oak St NW 3B`. But `County Rd 9` and `State Rd 9` are streets.
- `Space` and `Trailer` need a number or a letter or two, so `Space Coast` is a town. `FL` alone or before a postcode is
  the state. `RM1 1AA` is a British postcode, though `Rm1` alone is a room.
- After a comma, whatever begins like an apartment or a floor is taken for one, so `No 3 and 4` and
  `2nd floor is vacant` are unclear apartments. In brackets or after a dash, `(no 2 dogs)` and `- space 4 parking` are
  notes.
- One unknown word and a number of up to three digits, straight after the street's comma, is an unclear apartment too.
  So `12 Oak St, Berth 4` is unplaced, and so is a district such as `Dublin 4`.

Anything else after a comma is ignored as a town, a postcode or a note, so lines that differ only there are one door.
Lists warns in two cases where that may lose a door, or keep out its neighbors:

- In either list, what's ignored has a known word and its number, or ends in a range, as in `Sunny Acres Spc 4` and
  `Spaces 1-40`.
- Two addresses are one door, and what's ignored has different numbers of up to four digits, as with `Boat Slip 4` and
  `Boat Slip 5`. That goes for `Cabin A` and `Cabin B` too, and for a column of ages.

### Phone numbers

Ten digits that are grouped three, three and four are a phone number, with or without brackets. An address or an
exclusion is read as it would be without it, and without its `+1`, `1-` or extension. The groups may be parted by
spaces, dashes, periods or slashes, but not by commas or tabs.

- Any other grouping, such as `555-0123` or `5551234567`, is read as other words are. The 101 of `Apt 101 555-0123` is
  taken for an area code, so put a comma there.
- After a comma, the labels `Ph`, `Ph:`, `C:`, `H:`, `M:`, `P:`, `T:` and `W:` go with the number. Any other word is
  read as it would be alone, so `Tel` is a note, `PH` is a penthouse, and `M` is an apartment.
- A 1 and a space before the number are its country code only at the start of a column or a bracket. So
  `12 Oak St 1 (555) 123-4567` is apartment 1.

### Street names

A street's type and directions are shown short, so `North Main Street` is N Main St. Its own name is shown in full, as
in Court St and E North St, and `Ct St` is Court St too.

- A direction straight before the type is the name, or ends it, and stays as it's written. So North St and N St are
  different streets in all three lists, and so are Old North Rd and Old N Rd. So too are Street Rd, Saint Rd and St Rd.
- The type is the last word that the page knows as one, such as St, Ave or Ct. With any other, a direction is short, so
  `North Loop` and `N Loop` are one street. So are `North Stret` and `N Stret`, and `North Avenue B` and `N Ave B`.
- A direction that begins a longer name is short too, so `West End Ave` is W End Ave.
- A quadrant such as `NW`, `N.W.` or `Northwest` belongs to the street if it's by itself straight after the street's
  comma. After a town, an apartment or another quadrant, it's ignored.

### Exclusions

Excluding a plain address keeps out its whole building. Excluding a door keeps out any that's named the same, more
fully or less fully, but not the main door. So `Apt 3` keeps out `Fl 2, Apt 3`, which in turn keeps out a plain `Apt 3`
or `Fl 2`. Lists warns of an exclusion that can't be read or that matches nothing.

Where an exclusion is in doubt, the page keeps more out, which withholds the neighbors' leaflets until it's mended.

- If it can't be read but its building is clear, as in `12 Oak St Apt 3 dog`, it keeps out all of that building, and
  warns. One with an unknown word, as in `12 Oak St, Berth 4`, does the same with no warning.
- If no address has its street, it keeps out each listed building whose number and whole street it begins with, and
  warns. So `12 Oak St dog` keeps out 12 Oak St.
- If it names a door in a building that's listed only as a plain house, it keeps that house out, and warns. A year from
  1900 to 2099 in brackets, as in `12 Oak St (2026)`, needs no warning there. If the building has apartments listed,
  even unclear ones, an exclusion for one that isn't listed matches nothing.

An unreadable address leaves the unplaced list only if an exclusion repeats it, or if just its apartment is unclear and
its whole building is excluded.

### Junctions

What's before a colon is the junction's name, and can't be a block. A line that begins with `#` is a comment.

- A barrier wins over a line that joins the same blocks. That line is closed, with a warning.
- Blocks are at one corner if a line names them all, or if each two of them have a line to themselves. If a barrier
  there parts one block from a third, a line that joins it to a block that isn't so parted is closed too, with a
  warning. So `A, B` and `B, C` with `A | C` are no way from A to C.
- Nothing else is closed. If two blocks that a barrier parts both meet a third at open corners, as with `A, X, Y` and
  `B, X, Y` and `A | B`, the barrier's line gets a warning that names the three.

## Correcting a street

Above the unplaced list, Territories names each street that has unplaced doors and isn't in the junctions. Those with
most doors come first, and ties go alphabetically, with `2nd Ave` before `10th Ave`. The count leaves out repeats,
excluded doors and unreadable lines. **Read as…** offers the junctions' streets, and choosing one makes a *correction*.
None of that prints, and the page corrects nothing by itself.

- Every address on that street is then read as on the chosen one, including lines that are pasted later. The sheets,
  the spreadsheet and the unplaced list give the chosen name. The pasted text never changes, and a line that can't be
  read stays unplaced as it was written.
- Exclusions are corrected too, so their rules work whichever spelling either list has. But a correction for `Oak`
  doesn't make `12 Oak Ave` keep out a door that's listed as `12 Oak St`. If only a correction gives some address an
  exclusion's street, the exclusion goes on keeping out what it begins with, unless its own building is now listed.
- A correction is for one whole street name. Several may lead to one street, but one never leads on to another.
- It's *in use* only while the junctions have the chosen street and lack the misspelled one. A street has one
  correction, and a new choice replaces one that isn't in use.
- Lists shows each correction, says if it's not in use, and can remove it. Corrections are saved with the campaign, and
  discarded with it.
- An apartment may be taken for part of an unknown street, as in `14 Oak Stret 3`. So where corrections make one door of
  different ones, and drop a word that has a digit or is a single letter, Lists warns of all that door's lines. They
  stay one door.

## Sharing out the town

A block is never shared. While **Walk limit** is empty, each volunteer has one packet, and the page aims for walks of
equal time. The limit takes whole minutes from 5 to 600, and with one, a volunteer may have several packets:

- The page makes as many packets as the town needs, and serves every cut-off area. No packet's estimate, before
  rounding, is over the limit, except that a block that's too long is a packet by itself. Any packet that's over says
  "Over the limit", on Territories and on its sheet.
- Each packet goes to one volunteer, and nobody goes without while there are blocks with doors to go round. The page
  aims first for totals within a tenth of their average, and then for few packets.
- In a fresh split, no volunteer's total exceeds another's by more than the busier one's shortest packet, and packets
  are numbered volunteer by volunteer.
- **Give to…** gives a whole packet to another volunteer. One with no name is "Volunteer 2" and so on, in the
  spreadsheet too.
- Packets that meet have different colors on the map.

## The sheets

The lists have no coordinates, so a map is a diagram, and may be turned or mirrored. It names all of its own blocks, and
the nearby ones whose names fit whole. Nor do the lists say between which houses a turning in the middle of a block is,
so a leg is always a whole side. One that doesn't begin where the last one ended says which blocks to walk along first.

With a limit, sheets come volunteer by volunteer, each with its "Walk 2 of 3", and Show can pick one volunteer. With all
packets shown, a handout list comes first, for counting out leaflets.

The spreadsheet's rows go by packet number, whoever has the packets. A cell that would be run as a formula, such as
`=1+1`, gets an apostrophe before it.

Two kinds of line **hold the sheets back**, and no other warning does:

- The first is an exclusion that has several addresses, or can't be read and has no clear building, unless it repeats
  an unreadable address. `14 Broadway` is a second address if Broadway is listed, and `2 dogs` is a remark. So is
  `next to 14 Oak St`, but only in brackets or after a dash.
- The second is a junction with a `|` that isn't used. That includes one with brackets or a dash in a block, as in
  `0 Oak St | 100 Oak St (railway)`, and one with a `|` before its colon.

There's then nothing to print or download, not even the handout list. Sheets names each such line and how to mend it,
and the browser's own Print gives one sentence, on any stage. The other stages work on the screen, and a lock is kept.

## The lock

A lock keeps each packet's number, blocks and volunteer while the lists change. It's *saved* when you press **Lock**,
print the sheets, download them, move a block or give a packet to another volunteer. Changing the number of volunteers
saves it too, if there's one already. Locking alone changes no sheet, and **Unlock** shares the town out afresh.

While it's locked, the walk limit can't be changed. The number of volunteers can change only if there's a limit, and if
that drops nobody who has a packet. No packet changes hands when it does.

While the junctions have none of a lock's blocks, mended or not, nothing is locked. Changing the limit then discards
that lock. If a volunteer is dropped then, their packets go to the least busy when the lock comes back.

### Late changes

A *late block* is one that has doors and is in no locked packet. Where it goes is kept once the lock is next saved.
Until then, another late change may give it another packet, number or volunteer.

- With no limit, a late block joins a territory that can reach it.
- With a limit, it joins a packet that it meets, if that stays within the limit. If two have room, it goes to the less
  busy volunteer. It doesn't reach a packet through a block with no doors, unless the packet has that.
- If none has room, it starts the next packet, for the volunteer with the least to do, or the first in a tie. Late
  blocks start packets in the junctions' order.
- Late addresses, a slower pace or a moved block may put a locked packet over the limit, and it stays whole.
- A locked territory that's cut in two keeps the part with doors that takes longer.
- A packet keeps a block whose doors or junctions are off the lists for a while, even if the lock is saved meanwhile.
- A packet that has lost all its doors keeps its number and its volunteer, who can't be dropped until it's given away.
  It has no sheet, isn't on the handout list, and doesn't count in "Walk 2 of 3".

### Mending a block's numbers

A new block that shares numbers with a locked block that's gone from its street stays with that block's packet. Among
several, it's the one with which it shares most numbers, or the lowest-numbered packet in a tie. So a locked block can
be widened or divided, even if that puts its packet over the limit.

- A block goes whole, so doors change hands if their numbers pass from one packet's block to another's. A locked block
  that's off the junctions keeps its numbers, and a neighbor that's widened over them may go to its packet.
- Once a narrowed block is saved, the numbers that it gave up are unused. A new block that has no other locked numbers
  still gets its packet by them.
- A new block that shares no numbers is a late block. If a territory is joined only through one, it's cut in two.

### Corrections under a lock

Making or removing a correction is a late change, which neither locks nor unlocks. It hands no locked packet's door to
another packet, except from one that only had it while a street was respelled. If it would, the locked packets are
first saved as they stand. That can be needed for a late block that has joined one, or for one that's cut in two.

A correction that's in use also *carries* a locked block to the chosen street, as mending does, even from a packet that
the new block had joined late. It takes no block that's locked already, or that a gone block of the chosen street passes
on. So if two locked streets are read as one, a block that both had stays with the packet that got it first.

### Respelling a street in the junctions

Once a street is respelled in the junctions, and corrected to match, every door is in the packet that it was printed in,
with the same volunteer. That goes for several streets or all of them, corrected in any order, and with a reload in
between. It also goes for a street that was printed under a correction, once the new choice has replaced that.

- Until the last of those corrections, the doors of a packet that a respelled street ran through may be elsewhere. A
  correction may take a door from the packet that only had it meanwhile, and so too a late block that this packet
  reached only through it. Any other late block stays, even if its packet is then over the limit.
- The page can't tell a respelled street from one that's gone. So while the junctions lack a locked street, the packets
  that a correction has to save are kept beside the lock, and not in its place. They're called an *interim*.
- During an interim, a packet gets its locked blocks back as soon as it can reach them, whether by a correction, by
  spelling the street back or by removing a barrier. A packet that's cut meanwhile may keep its shorter part.
- **If the lock is saved in between, the doors stay where that put them,** and the page gives no warning. The correction
  then carries only its own street's blocks, where their packet still reaches them. So make all the corrections before
  you print again.

### Campaigns from older versions

The first versions shortened every word of a street's name. A campaign that they saved keeps its lock and its
corrections, under the names that its lists have.

- If its junctions have both N St and North St, a block that stood for both stays in its packet as two, as far as
  they're connected. A correction leads to the one that places more of its buildings, or else is nearer to the
  misspelling in length, and Lists shows which.
- Addresses on N St are unplaced if the junctions have only North St.
- A correction that was saved for "Oka St NW 3b" has no doors left, and Oka St NW needs one of its own.

## Limits

These are the known ways to get a wrong or poor answer. Where one only warns, the sheets can still be printed.

### An excluded household can get a leaflet

- A second door on an exclusion's line can be missed with no warning. That's so in `12 Oak St, and 14 next door`,
  `12 Oak St - dog 14 Oak St - moved`, `12 Oak St Apt 3, and 4 too` and `12 Oak St Apt 3, or 4`.
- A second house with no street is noticed only after `and`, `also`, `plus`, `&` or `+`, with nothing after it. So
  `12 Oak St to 16` keeps out only 12, and warns.
- A remark that looks like a door is read as one where the building has apartments listed. So `12 Oak St front gate`,
  `12 Oak St (2026)`, `12 Oak St, Flat Rock`, `12 Oak St, Y` and `Smith, J., 12 Oak St` then keep nothing out, and warn.
  So does `12 Oak St dog`, if some address is on "Oak St Dog".
- If both lists have `12 Oak St and 14 Oak St`, that keeps out the line and 12, and warns. It doesn't keep out a
  14 Oak St that's also listed by itself.
- A correction can end a guess. `14 Oak St` keeps out `14 Oak` until `14 Oka St` is read as Oak St, and `14 Oak` is then
  back on the unplaced list, with no warning.

### A door can be lost or made up

- `12 Oak St, Rear Cottage` is the same door as `12 Oak St`, with no warning, and so is `12 Oak St, Lower Level`.
  Without the comma, each is a door of its own.
- Nor is there a warning if two doors differ only by `Left` and `Right` after a comma, or by a note in brackets or after
  a dash, such as `(Smith, Apt 3)` and `(Jones, Apt 4)`. They're one door. One `Boat Slip 4` by itself is just ignored.
- A spreadsheet's columns can do the same. `12,Oak,St` and `12,Oak,Ave` are one door, and so are
  `12 Oak St,Springfield,A` and `12 Oak St,Springfield,B`.
- `12 Oak St, Mrs Lee 14 Oak St` is only 12, and `12 Oak St Apt 1-24` is one door, with no warning.
- A column of initials, the town of `Flat Rock` and a four-digit postcode straight after the street are each read as an
  apartment. The house is then timed as a building, and gets two leaflets if it's also listed without it.
  `18 Oak St Apt 3,2719` is unplaced.
- `N Avenue 54`, `Township Rd 9` and `Ocean Front Walk` are read as apartments on "N Ave", "Township Rd" and "Ocean",
  and a correction can then put their houses on the wrong street. `8 Mile Rd` can't be read in any list.
- A correction drops an apartment that was read as part of the street, as in `14 Broadway 3B`. There's no warning for one
  such line by itself, or for a word such as `Left`.
- In any list, an invisible character such as U+200E makes another street or door. It can defeat an exclusion or a
  barrier, or give a door two leaflets, and not always with a warning.

### A walk can cross a barrier, or be hard to follow

- `#1 Railway: 0 Oak St | 100 Oak St` is a comment, so it bars nothing, with no warning.
- A misspelled block on a barrier's line, or one with a bare remark as in `100 Oak St railway`, is taken for another
  block, and bars nothing. It warns, unless it's written alike on two lines, or an address is on it. Corrections don't
  apply to the junctions.
- A barrier whose corner is written on two lines can be walked round, and only warns.
- A remark on a line with no barrier, as in `100 Oak St (by the church)`, makes another block with no warning, which can
  cut doors off.
- A real triangle of streets that's written in pairs is closed if it has a barrier. To keep it open, name one more block
  at any of its corners. The barrier then gets the warning about a way round.
- The junctions say which end of a block has the low numbers only where a street carries on. For a street of one block
  it's a guess, so its doors may be listed from the far end. On a street that runs in a ring, a sheet may jump a block
  without saying so.

### A split can be uneven

- One huge block can make it so, and balance has no bound.
- With no limit, each cut-off area gets a volunteer before any area gets a second, even if it has only one door.
- With a limit, neither totals within a tenth nor the fewest packets is promised. Long blocks, or too few for the
  volunteers, can rule out the first, and the search can miss either where it's possible. If it finds no fair split, it
  still adds packets where that brings the totals closer.
- A volunteer's packets may be far apart, and one may be much shorter than the limit. To have fewer packets, one may
  also take in empty blocks that two packets wouldn't have to walk.
- The estimate and the limit leave out getting to a packet, and the walking that a sheet gives as "First walk along".

### A lock can leave doors out, or let them move

- Nothing is rebalanced while it's locked. With no limit, a late door in an area that no territory reaches stays
  unplaced, even if a volunteer has no doors. Unlocking gives it to them.
- A printed packet that a barrier has since cut swaps to its other part if late addresses make that the longer. The
  doors that it had kept then go to a neighbor or are unplaced.
- A correction saves only packets that were locked already. So it can give another number or volunteer to one that a
  late block has started since the lock was saved.
- Only a street with unplaced doors can be corrected. So a respelled one that has none is a new street, whose doors may
  change hands, and it may leave its packet cut in two. So is one that's respelled by hand in both lists, and one whose
  old correction is removed and not replaced.
- A move can't always be undone without unlocking, which gives up every other move too.
- A lock that an older version of the page saved may give other leg numbers.

## The claims and tests

The claims are in site/src/rules, apart from `shading` and `app`, and none is only checked at run time. A territory is
*intact* if each of its blocks meets one that it took earlier, which a change to the junctions can undo.

| Claimed by | What's proved | What's only tested |
|-|-|-|
| `roll.eligible` | A listed door counts once, unless an exclusion covers it. No other door counts. | Which doors an exclusion's line names |
| `Plan.new`, `excluded_doors_appear_nowhere` | The three rules of the short account hold. An intact territory that shares no block with an earlier one gets all its blocks and their doors. | That splits, locks and moves choose such territories |
| `Plan.new`, `Trail`, `stops` | A leg has only its side's doors, with odd numbers rising and even ones falling. It begins where the last ended, or has a way there that stays in the territory and crosses no barrier. | Which end of a block has the low numbers, and the order of the legs |
| `Town`, `Town.new`, `Town.way_round` | Junctions are closed, and ways round a barrier are found, just as described. | The warnings |
| `report.unplaced` | The list has a row for each unplaced door and unreadable line, and no others. | Leaving off the unreadable lines that are excluded |
| `hold`, `app` | Just the two kinds of line hold the sheets back, and the page checks that before it prints or downloads. | Telling a line's kind, and the browser's own Print |
| `correction`, `Listing.corrected`, `Exclusions.corrected` | Just the unknown streets are named, with their counts, and most doors first. A correction is in use just when described. It changes only the street, and never that of a door which has a block. | The order of ties, and that both lists get the same corrections |
| `excluded_doors_stay_out` | A door stays excluded when it and its exclusion are corrected alike. | Reading the exclusions afresh after a correction |
| `split.settled` | With a limit, a fresh split has every block with doors, and only a single block is over. Packets are numbered, and totals differ, as described. | That nobody goes without, and the aims of the search |
| `report.summaries`, `report.workloads`, `shading.distinct` | A packet is marked just if it's over the limit, and is listed under its own volunteer alone. Packets that meet get different places in the palette. | What's drawn from those |
| `fitting.refitted`, `fitting.refitted_within` | An intact locked territory keeps each saved block that has doors. With a limit, a packet keeps its number, and its volunteer if they're still there. Every block with doors is then placed, and no late one joins a packet that would be over. | Territories that aren't intact, which packet a late block joins, and saving a lock and reading it back |
| `succession.carried` | A mended or corrected block joins the lock of the packet that the rules give it to. No packet loses a block that way, or gains one that's locked already or shares none of its numbers. | That no second packet gets it, and what's saved of the old block |
| `reunion.reunited` | When a correction carries a block, a packet whose lock is intact again is given all of it, and no other keeps one of those unless it was locked with it too. Each territory is connected, and gains only blocks that it was locked with. | Telling that a block was carried, saving the answer, the interim, and that no other door moves |
| `handover.moved` | Among intact territories, an accepted move gives the block to the chosen packet, takes no other block with doors from anyone, and leaves them all connected. | That every move that's allowed is accepted |

Every other rule is only tested. The proofs alone would allow a reader that refused every line, or a search that
proposed nothing, so the tests matter most there.

- Reading is tried on fixed cases and on generated lines, which vary the words for a door, street names, remarks, second
  addresses, phone numbers and line endings.
- The search and the lock are tried on made-up towns, where a door that a territory can reach may never be left out.
  Sixty small towns are compared with trying every split under a limit, and test/large_town.py opens grids of 11,040
  and 20,755 doors in the built page.
- site/src/session.tests plays an organizer's sessions, and compares all that the page hands out with a plain model.
  site/src/locking has the lock's page tests, with generated sessions of mending, respelling and correcting.
- site/src/readme.tests enters this file's example, and expects the sheets that it shows.

## The code

To check it all, run `stet prove --thorough` and `stet test --thorough --scripts`, which needs Chromium and Python.
These paths are under site/src.

| Path | What's there |
|-|-|
| desk.stet | It holds the saved campaign and chains the stages, so start here. |
| rules/ | The stages are plain functions. `listing`, `exclusions` and `street_list` read the lists, and `roll` takes out the excluded doors. `balance` and `packing` search for territories, and `plan` deals the doors into walks. |
| rules/lock/ | lock.stet has the saved lock and all that's done with it, and the other files have its steps. |
| map/ | It works out the diagram. |
| app.stet, views/ | They draw the stages. |
| helpers.tests, rules/helpers.tests, rules/made_up.tests | They have what the tests share: opening and reading the page, small towns, and generated ones. |

The page uses Stet's look, tabs, dialog, menus, toasts, tooltips, icons, uploads, data_table, code_view and zoomable.
It leaves out sortable, since a walk's order comes from the streets and a block can only move to a neighbor. It also
leaves out panes, since the map zooms and has to stack above the list on a phone. The handout list isn't a data_table,
which draws one page or the rows in view, since all of it has to print. "Read as…" is a menu and not a combobox, since
it's one choice from a fixed list, and typing finds a street there too.
