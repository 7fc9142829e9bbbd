# Walking Packets

A web page that turns a jumbled list of addresses into leaflet routes of similar effort, and prints a
sheet for each volunteer. It has no server, and your lists stay in your browser. It's written in Stet,
whose pages are experimental.

    stet run --watch    # serves the page
    stet release        # writes the site to site/dist

## Using it

The page opens on a made-up town. Press **Use my own lists**, and go through the five stages.

1. **Lists.** Paste the addresses, the junctions, and any addresses to leave alone.
2. **Doors.** See how each line was taken apart, and which packet has it.
3. **Effort.** See the doors by block and side, and set how long houses and buildings take.
4. **Territories.** Choose the number of volunteers and name them. Click a block to give it to a neighbor.
5. **Sheets.** Print them, or download a spreadsheet.

Addresses go one to a line, as in `12 Oak St`, `Apt 3B, 14 oak street` or `20 Oak St Apts 1-24`. Each
junction is a line with the blocks that meet there, and a `|` marks a barrier that runs through it:

    100 Oak St, 200 Oak St, 1-48 Mill Ln
    Railway: 200 Oak St | 300 Oak St, 100 Elm Ave

`100 Oak St` is the numbers from 100 to 199. Printing, downloading or moving a block locks the
territories, so that a late change to the lists doesn't reshuffle everyone.

## The words for a door

These are known in both lists, in any letter case, and with or without a comma after the street.

| Written | Shown as |
|-|-|
| `Apt`, `Apartment`, `Unit`, `Flat`, `Suite`, `Ste`, `Spc`, `Space`, `Trlr`, `Trailer`, `#`, and `No` or `No.` before a number | `#3` |
| `Apts`, `Apartments`, `Units` or `Flats`, with a range | a door for each number |
| `Fl 2`, `Floor 2`, `2nd Fl`, `2nd floor`, `second floor` | `#Floor 2`, which isn't `#2` |
| `Room` or `Rm`, `Building` or `Bldg`, `Lot` | `#Room 3`, `#Bldg 3`, `#Lot 3` |
| `Front`, `Rear`, `Upper` or `Upstairs`, `Lower` or `Downstairs`, `Basement` or `Bsmt`, `Penthouse` or `PH` | `#Rear` and so on |

A word in the first four rows may run into its number, or be joined to it by a hyphen or a colon, as in
`Apt3`, `Apt-3` and `Apt: 3`. `Space` and `Trailer` need a number or a letter or two, so `Space Coast`
is a town. In brackets or after a dash, `(no 2 dogs)` and `- space 4 parking` are notes. `FL` alone, or
before a postcode, is the state.

The page can't know every word. If the first thing after the street's comma is one unknown word and a
number of one to three digits, as in `12 Oak St, Berth 4`, the line is unplaced as an unclear apartment.
Under Do not leaflet, it keeps its whole building out. That goes for a district such as `Dublin 4` too.

Anything else that's unknown after a comma is still ignored as a town or a note, so lines that differ
only there are one door. That includes `Berth 4B`, `Berth 1000`, `Boat Slip 4`, `Spaces 1-40`, a
`Berth 4` that follows a town or an apartment, and `Sunny Acres Spc 4` with no comma before `Spc`.

## The rules

These are proved of the doors and junctions as they were read, for any territories that the search or
the organizer proposes. The claims are in site/src/rules.

| Rule | Claimed by |
|-|-|
| A door is eligible, once, just if it's listed and not excluded. An exclusion with no apartment covers its whole building. | `roll.eligible` |
| Every eligible door is in exactly one packet or is unplaced, and no other door is in either. | `Plan.new` |
| A building is never divided: a leg of a walk that has one of its eligible doors has them all. | `Plan.new` |
| Each territory is connected through the supplied junctions without crossing a barrier, and a packet's doors are all in its territory. | `Plan.new`, `Town` |
| Each leg has doors from one side of one block, with odd numbers rising and even numbers falling. | `Plan.new` |

These are only tested:

- Reading the lists, which includes knowing that two spellings are one address. Generated lists try
  the words for an apartment or a floor, with each way of joining and placing them. The page warns of
  an exclusion that it can't read or that matches nothing.
- That the search leaves a door unplaced only if it has no block, or there are more cut-off areas than
  volunteers. The proofs alone would allow a plan that placed nothing.
- The estimates and the balance. Each walk in the example is within a tenth of the average, but no
  bound holds for every town.
- The order of the legs: out along one side of a street, and back along the other.
- Locking, the maps, the spreadsheet, the passing of each stage's answer to the next, and all that the
  screen and the sheets show.

## Where the brief was silent

- Both sides of a block go to one volunteer, so one huge block can make the split uneven.
- A barrier wins over a line that joins the same blocks. That corner is closed and reported.
- Each cut-off area gets a volunteer, however small it is, before any area gets a second.
- A line that could mean two things, such as `12-14 Oak St`, is unplaced and not guessed at.
- After a comma, whatever begins like an apartment or a floor is taken for one. So `No 3 and 4` and
  `2nd floor is vacant` are unclear apartments, which as exclusions give a warning and keep nothing out.
- A door's parts keep their order, so `Fl 2, Apt 3` and `Apt 3, Fl 2` are two doors.
- Addresses are taken to be in one town, with the number before the street, and odd and even numbers
  on opposite sides. A town or a postcode after a comma is ignored, unless it looks like `Berth 4`.
- The lists have no coordinates, so a map is a diagram, and may be turned or mirrored. It names all of its
  own blocks, and the nearby ones whose names fit whole.

## The code

site/src/rules has the stages as plain functions, and site/src/map works out the diagram. desk.stet
holds the state and chains the stages, and site/src/views draws them. To check it all, run
`stet prove --thorough` and `stet test --thorough --scripts`, which needs Chromium and Python.

It uses Stet's look, tabs, dialog, toasts, tooltips, icons, uploads, data_table, code_view and zoomable.
It leaves out sortable, since a walk's order comes from the streets and a block can only move to a
neighbor. It also leaves out panes, since the map zooms and has to stack above the list on a phone.
