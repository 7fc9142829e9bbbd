# Reviews

## 2027-01-09, of 61dc24e

All of this was seen on the built page, in Chromium.

### Bugs, worst first

Unless one says otherwise, there's one volunteer and the one junction `0 Oak St, 100 Oak St`.

**1. A file whose lines end in a bare carriage return loses all but its first line, with no warning.** That's
the form of Excel's "CSV (Macintosh)".

- Input: under Addresses, **Add a file** with `1 Oak St,Springfield,IL` to `100 Oak St,Springfield,IL`, each
  followed by `\r`.
- Right: 100 doors, or a refusal of the file. SPEC.md puts every eligible door in a packet or the unplaced list.
- Seen: the box shows all 100 lines, but there's 1 door in a packet, 0 unplaced, 0 excluded and no warning.
- It defeats exclusions too. With 12, 14 and 16 Oak St listed, add the file `12 Oak St - dog\r14 Oak St - moved\r`
  to Do not leaflet. Only 16 should get a leaflet. 14 is on the sheet and in the spreadsheet, with no warning.

**2. A phone number's area code is read as an apartment, so an excluded house gets a leaflet.**

- Input: the addresses `12 Oak St` and `14 Oak St`, and the exclusion `12 Oak St, (555) 123-4567`.
- Right: 12 is kept out, as it is by `12 Oak St, 555-123-4567`. SPEC.md puts excluded addresses in no packet,
  and README.md excepts only a remark that begins with a word for a door.
- Seen: 12 is on the sheet and in the spreadsheet. Lists warns "Matches no address", but nothing is held back.
  So it is with no comma, and with `12 Oak St (Mrs Lee) (555) 123-4567`. The remarks `(2026)`, `- 2026`, `(1/9)`
  and `(dog in basement apartment)` do the same.
- In the addresses there's no warning at all. `12 Oak St,(555) 123-4567` and `12 Oak St,(617) 555-0199` should be
  one house. The sheet has "Building 12: #555 #617", with two leaflets and a building's time.

**3. A correction can drop apartments, so that several doors become one house, with no warning.**

- Input: the junction `0 Oak St NW`, and the addresses `12 Oak St NW`, `14 Oak St NW 3B` and `14 Oak St NW 4B`.
  Territories names the streets "Oak St NW 3b" and "Oak St NW 4b". Read both as Oak St NW.
- Right: three doors, with #3B and #4B at 14, or else those two stay unplaced or are warned of. SPEC.md accounts
  for every door, and README.md said that a correction changes no apartment.
- Seen: the sheet has the houses 14 and 12, and 2 leaflets. Nothing is unplaced, and there's no warning.
- With just the first two addresses and the exclusion `14 Oak St NW Apt 3B`, the correction puts that household
  on the sheet as the house 14. The exclusion only warns "Matches no address".
- Doors merge in the same way for `14 Oak Stret 3` and `14 Oak Stret 4`, for `14 Broadway 3B` and `4B`, for
  `12 Oak St Apt 3B Hartford CT` and `Apt 4B`, and for `12 A Oak St` and `12 B Oak St`.

**4. A misspelled barrier is crossed with no warning, if one address has the same misspelling.**

- Input: the junctions `0 Oak St, 100 Oak St` and `0 Oak St | 100 Oka St`, and the addresses `12 Oak St`,
  `114 Oak St` and `116 Oka St`.
- Right: a warning on the barrier's line. README.md says that it warns "unless it's written alike on two lines"
  of the junctions, and it does warn without `116 Oka St`.
- Seen: one sheet has 114 and 12, and no line is warned of. Territories says only that 116 is cut off, in a
  second area.

### For the owner to decide

README.md names these gaps, or ones very like them. Each was tried, and could hurt someone.

An excluded household gets a leaflet, and the sheets aren't held back:

- With no warning: the second door of `12 Oak St, and 14 next door`, of `12 Oak St Apt 3, and 4 too`, of
  `12 Oak St Apt 3, or 4` and of `12 Oak St - dog 14 Oak St - moved`.
- With a warning: `12 Oak St front gate`, `12 Oak St, Flat Rock`, `12 Oak St, Y`, and the 16 of `12 Oak St to 16`.
  So too `12 Oak St dog` if the addresses have `14 Oak St dog`, and the 14 of `12 Oak St and 14 Oak St` if the
  addresses have both that line and `14 Oak St`. Should an exclusion that matches nothing hold the sheets back?

A door is lost or made up, with no warning:

- `12 Oak St, Left` and `12 Oak St, Right` are one door. So are `12 Oak St (Smith, Apt 3)` and
  `12 Oak St (Jones, Apt 4)`, and the spreadsheet rows `12,Oak,St` and `12,Oak,Ave`.
- `12 Oak St, Mrs Lee 14 Oak St` in the addresses is only 12, and `12 Oak St Apt 1-24` is one door.
- `12 Oak St, Flat Rock` is the apartment #ROCK, so every house in that town is timed as a building.

A walk crosses a barrier:

- With no warning, if the barrier's block is misspelled alike on two lines. With a warning, if it's misspelled
  once or has a bare remark, or if its corner is written on two lines. None of those holds the sheets back.

Under a lock:

- A correction can hand a door to another packet and volunteer, if a late block started its packet since the last
  print. Take the junctions `0 Oak St, 100 Oak St`, `0 Elm Ave` and `0 Ash Rd`, the addresses `1 Oak St`,
  `101 Oak St` and `1 Emm Ave`, two volunteers and a limit of 30. Lock, and add `3 Ash Rd`, which is Volunteer 1's
  packet 3. Read Emm Ave as Elm Ave, and it's Volunteer 2's packet 4. The ticket says that a locked packet's door
  never moves so. Does that packet count as locked?
- A printed packet that a barrier has since cut swaps its part for the other one when late addresses make that
  longer, so the doors that it had kept become unplaced.
- With no limit, a late door in a cut-off area stays unplaced although 11 of 12 volunteers have no doors.

Others:

- With no limit, two volunteers and a cut-off area of one door, the walks take 4 min and 2 h 35 min.
- The exclusion `14 Oak St` keeps out `14 Oak` until `14 Oka St` is read as Oak St. Then `14 Oak` is back on the
  unplaced list, and the warning has gone.
- README.md doesn't name this one: `8 Mile Rd` can't be read in the addresses or the junctions, so such a street
  can't be leafleted. The page does say that it can't read those lines.

### Tried, and found sound

- 433 random sessions of 14 steps on small grids, with and without a limit: barriers, late and removed addresses,
  exclusions, corrections, moves, downloads and reloads. Each door was in just one place, the spreadsheet agreed
  with the sheets, and each saved territory was connected. No download or reload moved a door, and no correction
  moved one from a saved packet.
- Grids of 20,160 and 34,320 doors, for 1 and 12 volunteers, with and without a limit. Each opens within 3 s, and
  its sheets and spreadsheet have every door. A keystroke in 20,160 addresses takes about 0.3 s.
- Files with a byte-order mark, CRLF, Latin-1 and UTF-16, and one file twice. Two tabs, Undo, a canceled discard,
  refused settings, full storage (the page says so), and the browser's own Print, both held back and not.
