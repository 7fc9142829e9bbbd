# Reviews

Bugs 1 to 3 of the first review, and 1 and 2 of the second, have since been fixed. An exclusion that names a door now
keeps out a plain house too. The other findings stand.

## 2027-01-09, of 61dc24e

All of this was seen on the built page, in Chromium.

### Bugs, worst first

Unless one says otherwise, there's one volunteer and the one junction `0 Oak St, 100 Oak St`.

**1. A file whose lines end in a bare carriage return loses all but its first line, with no warning.** That's
the form of Excel's "CSV (Macintosh)".

- Input: under Addresses, **Add a file** with `1 Oak St,Springfield,IL` to `100 Oak St,Springfield,IL`, each
  followed by `\r`.
- Right: 100 doors, or a refusal of the file. SPEC.md puts every eligible door in a packet or the unplaced list.
- Seen: the box shows all 100 lines, but there's 1 door in a packet, 0 unplaced, 0 excluded and no warning.
- It defeats exclusions too. With 12, 14 and 16 Oak St listed, add the file `12 Oak St - dog\r14 Oak St - moved\r`
  to Do not leaflet. Only 16 should get a leaflet. 14 is on the sheet and in the spreadsheet, with no warning.

**2. A phone number's area code is read as an apartment, so an excluded house gets a leaflet.**

- Input: the addresses `12 Oak St` and `14 Oak St`, and the exclusion `12 Oak St, (555) 123-4567`.
- Right: 12 is kept out, as it is by `12 Oak St, 555-123-4567`. SPEC.md puts excluded addresses in no packet,
  and README.md excepts only a remark that begins with a word for a door.
- Seen: 12 is on the sheet and in the spreadsheet. Lists warns "Matches no address", but nothing is held back.
  So it is with no comma, and with `12 Oak St (Mrs Lee) (555) 123-4567`. The remarks `(2026)`, `- 2026`, `(1/9)`
  and `(dog in basement apartment)` do the same.
- In the addresses there's no warning at all. `12 Oak St,(555) 123-4567` and `12 Oak St,(617) 555-0199` should be
  one house. The sheet has "Building 12: #555 #617", with two leaflets and a building's time.

**3. A correction can drop apartments, so that several doors become one house, with no warning.**

- Input: the junction `0 Oak St NW`, and the addresses `12 Oak St NW`, `14 Oak St NW 3B` and `14 Oak St NW 4B`.
  Territories names the streets "Oak St NW 3b" and "Oak St NW 4b". Read both as Oak St NW.
- Right: three doors, with #3B and #4B at 14, or else those two stay unplaced or are warned of. SPEC.md accounts
  for every door, and README.md said that a correction changes no apartment.
- Seen: the sheet has the houses 14 and 12, and 2 leaflets. Nothing is unplaced, and there's no warning.
- With just the first two addresses and the exclusion `14 Oak St NW Apt 3B`, the correction puts that household
  on the sheet as the house 14. The exclusion only warns "Matches no address".
- Doors merge in the same way for `14 Oak Stret 3` and `14 Oak Stret 4`, for `14 Broadway 3B` and `4B`, for
  `12 Oak St Apt 3B Hartford CT` and `Apt 4B`, and for `12 A Oak St` and `12 B Oak St`.

**4. A misspelled barrier is crossed with no warning, if one address has the same misspelling.**

- Input: the junctions `0 Oak St, 100 Oak St` and `0 Oak St | 100 Oka St`, and the addresses `12 Oak St`,
  `114 Oak St` and `116 Oka St`.
- Right: a warning on the barrier's line. README.md says that it warns "unless it's written alike on two lines"
  of the junctions, and it does warn without `116 Oka St`.
- Seen: one sheet has 114 and 12, and no line is warned of. Territories says only that 116 is cut off, in a
  second area.

### For the owner to decide

README.md names these gaps, or ones very like them. Each was tried, and could hurt someone.

An excluded household gets a leaflet, and the sheets aren't held back:

- With no warning: the second door of `12 Oak St, and 14 next door`, of `12 Oak St Apt 3, and 4 too`, of
  `12 Oak St Apt 3, or 4` and of `12 Oak St - dog 14 Oak St - moved`.
- With a warning: `12 Oak St front gate`, `12 Oak St, Flat Rock`, `12 Oak St, Y`, and the 16 of `12 Oak St to 16`.
  So too `12 Oak St dog` if the addresses have `14 Oak St dog`, and the 14 of `12 Oak St and 14 Oak St` if the
  addresses have both that line and `14 Oak St`. Should an exclusion that matches nothing hold the sheets back?

A door is lost or made up, with no warning:

- `12 Oak St, Left` and `12 Oak St, Right` are one door. So are `12 Oak St (Smith, Apt 3)` and
  `12 Oak St (Jones, Apt 4)`, and the spreadsheet rows `12,Oak,St` and `12,Oak,Ave`.
- `12 Oak St, Mrs Lee 14 Oak St` in the addresses is only 12, and `12 Oak St Apt 1-24` is one door.
- `12 Oak St, Flat Rock` is the apartment #ROCK, so every house in that town is timed as a building.

A walk crosses a barrier:

- With no warning, if the barrier's block is misspelled alike on two lines. With a warning, if it's misspelled
  once or has a bare remark, or if its corner is written on two lines. None of those holds the sheets back.

Under a lock:

- A correction can hand a door to another packet and volunteer, if a late block started its packet since the last
  print. Take the junctions `0 Oak St, 100 Oak St`, `0 Elm Ave` and `0 Ash Rd`, the addresses `1 Oak St`,
  `101 Oak St` and `1 Emm Ave`, two volunteers and a limit of 30. Lock, and add `3 Ash Rd`, which is Volunteer 1's
  packet 3. Read Emm Ave as Elm Ave, and it's Volunteer 2's packet 4. The ticket says that a locked packet's door
  never moves so. Does that packet count as locked?
- A printed packet that a barrier has since cut swaps its part for the other one when late addresses make that
  longer, so the doors that it had kept become unplaced.
- With no limit, a late door in a cut-off area stays unplaced although 11 of 12 volunteers have no doors.

Others:

- With no limit, two volunteers and a cut-off area of one door, the walks take 4 min and 2 h 35 min.
- The exclusion `14 Oak St` keeps out `14 Oak` until `14 Oka St` is read as Oak St. Then `14 Oak` is back on the
  unplaced list, and the warning has gone.
- README.md doesn't name this one: `8 Mile Rd` can't be read in the addresses or the junctions, so such a street
  can't be leafleted. The page does say that it can't read those lines.

### Tried, and found sound

- 433 random sessions of 14 steps on small grids, with and without a limit: barriers, late and removed addresses,
  exclusions, corrections, moves, downloads and reloads. Each door was in just one place, the spreadsheet agreed
  with the sheets, and each saved territory was connected. No download or reload moved a door, and no correction
  moved one from a saved packet.
- Grids of 20,160 and 34,320 doors, for 1 and 12 volunteers, with and without a limit. Each opens within 3 s, and
  its sheets and spreadsheet have every door. A keystroke in 20,160 addresses takes about 0.3 s.
- Files with a byte-order mark, CRLF, Latin-1 and UTF-16, and one file twice. Two tabs, Undo, a canceled discard,
  refused settings, full storage (the page says so), and the browser's own Print, both held back and not.

## 2027-01-09, second review, of 1111a80

The code is as it was for the review above, so its bugs stand, and aren't repeated. This one looked at street names,
edits to the junctions under a lock, towns that aren't grids, and pasted text. All of it was seen on the built page,
in Chromium.

### Bugs, worst first

Unless one says otherwise, there's one volunteer and the one junction `0 Oak St, 100 Oak St`.

**1. North St and N St are taken for one street, so doors are lost with no warning.** So are East St and E St.
Boston has all four.

- Input: the junctions `0 N St, 0 Oak St` and `0 North St, 0 Elm Ave`, and the addresses `12 N St`, `12 North St`
  and `14 North St`.
- Right: three doors, each in a packet or unplaced, as SPEC.md asks. Or else a warning that the two streets are
  taken for one.
- Seen: 2 doors in a packet, 0 unplaced and no warning. The spreadsheet has `14 N St`, which is in no list, and
  `12 N St`. The exclusion `12 N St` keeps out 12 North St too.
- With doors at `1 Oak St` and `1 Elm Ave`, one sheet walks both, though no supplied junctions connect them.
- Even in a town with just one of the two, the sheet doesn't give the street's name. North St is "N St", West St is
  "W St", South Ave is "S Ave", Court St is "Ct St" and Terrace Ave is "Ter Ave".

**2. Under a lock, mending a block's numbers or spelling can give its doors to another volunteer.**

- Input: the junction `0 Oak St, 1-48 Mill Ln`, the addresses `1 Oak St` and `1 Mill Ln`, and two volunteers, Ann
  and Bob. Download, which locks, and Bob has Mill Ln. Add `50 Mill Ln`, which is unplaced with "No block of Mill Ln
  has this number". So change the junction to `0 Oak St, 1-50 Mill Ln`.
- Right: Bob keeps 1 Mill Ln, and gets 50. README.md says that a lock is there so that a late change to the lists
  doesn't reshuffle everyone, and Bob already has that door on his sheet.
- Seen: Ann has all three doors, on her sheet and in the spreadsheet, and Bob has no sheet. Territories says that a
  volunteer has no doors, but nothing says that a door has changed hands. It's the same with a limit of 30.
- A correction can finish such a move, which the ticket rules out. Lock the junction `0 Oak St, 0 Aish Rd` with
  `1 Oak St` and `1 Aish Rd`. Mend the junction to `0 Ash Rd`, and Bob's door is unplaced. Read Aish Rd as Ash Rd,
  and it's in Ann's packet. Mending the address by hand does the same.

**3. An invisible character defeats an exclusion.** Text that's copied from a web page or a phone's contacts can
have one.

- Input: the addresses `12 Oak St` and `14 Oak St`, and the exclusion `12 Oak St` followed by U+200E, the
  left-to-right mark. U+202C does the same.
- Right: 12 is kept out, since SPEC.md puts excluded addresses in no packet.
- Seen: 12 is on the sheet, which isn't held back. Lists says that "12 Oak St" matches no address, and nothing
  on the screen shows why.
- There's no warning at all if the addresses have `12 Oak St Apt 3` twice, once with the mark after it. The sheet
  has #3 twice. Exclude `12 Oak St Apt 3`, and it still has #3 once.
- `18 Oak St` followed by U+200B, the zero-width space, is unplaced with "Oak St isn't in the junctions". After the
  barrier `0 Oak St | 100 Oak St`, it lets the walk cross, with only a warning to check the spelling.

**4. A numbered road is read as an apartment, so its houses can't be placed.**

- Input: the junction `0 N Avenue 54, 0 N Avenue 55`, and the addresses `12 N Avenue 54`, `14 N Avenue 54` and
  `12 N Avenue 55`.
- Right: three houses on two streets, since both lists spell the streets alike.
- Seen: all three are unplaced, as `12 N Ave #54` and so on, with "N Ave isn't in the junctions".
- The cure that the page offers makes it worse, with no warning. Read N Ave as N Ave 54, and the sheet has
  "Building 12: #54 #55" on N Ave 54. So the house on Avenue 55 is on the wrong street, and each house takes a
  building's time.
- `Township Rd 9`, `Co Rd 9`, `Ranch Road 620` and `Ocean Front Walk` are unplaced in the same way. The last is
  shown as `12 Ocean #Front WALK`.

**5. A four-digit postcode straight after the street is read as an apartment.** That's what a spreadsheet makes of
the ZIP code 02719. It's akin to bug 2 of the review above.

- Input: the address `14 Oak St,2719`.
- Right: the house 14, as with `14 Oak St,02719`. README.md says that a postcode after a comma is ignored.
- Seen: "Building 14: #2719", with a building's time and no warning. A house that's listed with and without it gets
  two leaflets, and `18 Oak St Apt 3,2719` is unplaced. The exclusion `12 Oak St, 2719` warns, but 12 gets a leaflet.

**6. On a street that runs in a ring, the sheet jumps a block without saying so.**

- Input: the junctions `0 Oak Cir, 100 Oak Cir`, then `100 Oak Cir, 200 Oak Cir`, then `200 Oak Cir, 300 Oak Cir`,
  then `300 Oak Cir, 0 Oak Cir`. Each block has the houses that end in 01, 02, 97 and 98.
- Right: up the odd side from 1 to 397, and back down the even side. README.md says that each leg begins where the
  last one ended, and that the junctions give a block's low end where its street carries on, as this one does.
- Seen: leg 1 ends at 97, and leg 2 begins at 398, which is back beside 1. There's no "First walk along". Leg 7
  ends at 397, and leg 8 begins at 98. With the last line put first, the sheet jumps from 297 to 398 instead.

### For the owner to decide

- A move can't always be undone. Take 0 to 399 Oak St as four blocks in a row, two volunteers, and the houses 1 to 4,
  201, 202 and 301 to 318. Give 200–299 to packet 2, and the page then says "It can't move", since packet 1 has
  dropped the empty block that led there. Unlocking is the way back, and that gives up every other move too.
- These are one door, with no warning: `12 Oak St` and `12 Oak St, Rear Cottage`, which are two without the comma.
  So are `16 Oak St` and `16 Oak St, Lower Level`. So are `12 Oak St,Springfield,A` and `12 Oak St,Springfield,B`,
  from a spreadsheet whose apartment column comes after the town.
- A remark on a junction that has no barrier makes a block that doesn't exist, and its line gets no warning. With
  `0 Oak St, 100 Oak St (by the church)` and `100 Oak St, 200 Oak St`, 12 Oak St is cut off from 114 and 214.
- `#1 Railway: 0 Oak St | 100 Oak St` is a comment, so the walk crosses that barrier with no warning.
- The exclusion `Smith, J., 12 Oak St` is for the apartment J. It warns, but 12 gets a leaflet.

### Tried, and found sound

- 36,000 generated lines of door words, marks and remarks, each put in both the addresses and Do not leaflet. None
  reached a packet or the unplaced list, and nothing panicked.
- 33 doors of different forms, copied as the page names them into Do not leaflet. Each was kept out.
- 250 random lists of junctions, with repeats, lines that contradict each other, a block on both sides of a barrier,
  and paces of 1 and 3,600 seconds. The doors always added up, and no map had a bad coordinate.
- 17 towns that were built to split evenly among twelve, with four seeds each: long streets, combs, and estates on
  one road. The longest walk was always within 8% of the shortest, and under a limit there were the fewest packets.
- A city's list with one ward's junctions (1,000 unknown streets), 9,600 lines that each read as another street,
  3,120 blocks, and 480 packets for 99 volunteers. Each opens within 3 s, and each stage within 2 s.
- Printing to PDF from Sheets locks. The print layout is sound in dark mode, and a building of 400 apartments runs
  on to further pages.
