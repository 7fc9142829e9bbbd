// Adds remarks to lines whose meaning is known, and expects the page to do the same with them.
import random { Rng }
import ./door { Door }
import ./exclusions { Exclusions }
import ./hold
import ./listing { Listing }
import ./problems
import ./roll

const lines: List<Text> = [
  "12 Oak St", "12 Broadway", "12 County Rd 9", "12 Oak St, NW", "12 Oak St Apt 1",
  "12 Oak St Apt 101", "12 Oak St 3B", "12 Oak St, 305", "Apt 3, 12 Oak St", "12 Oak St, Rear",
  "12 Oak St, Fl 2, Apt 3", "12 Oak St Apts 101-103", "12 Oak St (unit 3)", "12 Oak St (2 dogs)",
  "12 Oak St, Miami, FL 33101", "Ann Lee, 12 Oak St", "12 Oak St, Berth 4", "12 Oak St dog",
  "12 Oak St, Boat Slip 4", "12 Oak St, and 14 Oak St", "The Old Mill",
]

// A, B and C stand for the three groups of digits.
const phone_forms: List<Text> = [
  "(A) B-C", "(A)B-C", "(A) B C", "(A)-B-C", "( A ) B - C", "[A] B-C", "A-B-C", "A.B.C", "A B C",
  "A B-C", "A/B-C", "A - B - C", "A–B–C", "(A)\u{a0}B‑C", "+1 (A) B-C", "+1 A B C", "1-A-B-C",
  "A-B-C x12", "(A) B-C ext. 4", "A-B-C / A-B-C", "(A) B-C (A) B-C",
]

// LINE stands for the line, and PHONE for the number.
const phone_places: List<Text> = [
  "LINE PHONE", "LINE, PHONE", "LINE,PHONE", "LINE\tPHONE", "LINE; PHONE", "LINE - PHONE",
  "LINE: PHONE", "LINE (PHONE)", "LINE [PHONE]", "LINE,\"PHONE\"", "PHONE, LINE", "PHONE LINE",
  "LINE, Ph: PHONE", "LINE, Ph PHONE", "LINE (M: PHONE)", "LINE, #PHONE", "PHONE: LINE",
  "PHONE - LINE", "(PHONE) LINE",
]

fn any_phone(edit rng: Rng) -> Text {
  phone_forms[rng.below(phone_forms.size)]
    .replace("A", rng.below(1000).zero_pad(3))
    .replace("B", rng.below(1000).zero_pad(3))
    .replace("C", rng.below(10_000).zero_pad(4))
}

// All that a line comes to, as an address and as an exclusion.
data Meaning { doors: List<Door>, kept_out: List<Door>, unread: Size, warnings: Size, holds: Size }

fn meaning(line: Str, town: Listing) -> Meaning {
  (listed, excluded) = (Listing.read(line), Exclusions.read(line, town))
  Meaning {
    doors: listed.doors(),
    kept_out: excluded.doors(),
    unread: roll.unread_except(town, excluded).size,
    warnings: problems.in_addresses(listed).size + problems.in_exclusions(town, excluded).size,
    holds: hold.in_exclusions(town, excluded).size,
  }
}

test "a phone number never changes what a line means, in either list" (seed: u32) {
  var rng = random.new(seed)
  town = Listing.read(lines.join("\n"))
  for line in lines {
    place = phone_places[rng.below(phone_places.size)]
    written = place.replace("LINE", line).replace("PHONE", any_phone(edit rng))
    expect (written, meaning(written, town)) == (written, meaning(line, town))
  }
}

test "nor does one in the middle of a line, or in a note" (seed: u32) {
  var rng = random.new(seed)
  town = Listing.read(lines.join("\n"))
  for (before, phone, after) in [
    ("12 Oak St", ", PHONE", ", Apt 3"), ("12 Oak St", " PHONE", " Apt 3"),
    ("12 Oak St", ", PHONE", ", NW"), ("12 Oak St", " (PHONE)", " (2 dogs)"),
    ("12 Oak St,", " PHONE", " Springfield"), ("12 Oak St -", " PHONE", " dog"),
    ("12 Oak St (Mrs Lee", " PHONE", ")"), ("12 Oak St (rear", ", PHONE", ")"),
    ("12 Oak St (", "PHONE, ", "rear)"), ("Ann Lee", " PHONE", ", 12 Oak St"),
  ] {
    written = "{before}{phone.replace("PHONE", any_phone(edit rng))}{after}"
    expect (written, meaning(written, town)) == (written, meaning("{before}{after}", town))
  }
}

const remark_pieces: List<Text> = [
  "2026", "1/9", "3", "B", "Y", "dog", "front", "gate", "basement", "apartment", "Apt", "Apts 1-2",
  "Flat Rock", "no", "floor", "#", "Mrs Lee",
]

test "whatever remark follows an exclusion, a plain house gets no leaflet" (seed: u32) {
  var rng = random.new(seed)
  listed = Listing.read("12 Oak St\n14 Oak St\n16 Oak St Apts 1-2")
  remark = rng.sample(remark_pieces, rng.between(1, 3)).join(" ")
  for form in [" REMARK", ", REMARK", " (REMARK)", " - REMARK", "\tREMARK", " (dog) (REMARK)"] {
    line = "12 Oak St" + form.replace("REMARK", remark)
    left = roll.eligible(listed.doors(), Exclusions.read(line, listed).doors())
    expect (line, left) == (line, listed.doors()[1..].list())
  }
}
