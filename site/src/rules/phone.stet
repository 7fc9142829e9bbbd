// Takes the phone numbers out of a line, so that their digits can't pass for a door's or a house's.
import unicode

// Returns the line as it would have been written without them.
pub fn removed(line: Str) -> Text {
  if line.bytes.count(byte => byte.is_digit()) < 10 { return line }
  var kept = "", rest = line
  loop {
    if after_phones(rest, starts_column: starts_column(kept)) is some(after) {
      (before, later) = close_gap(without_label(kept), after)
      rest = rest[rest.size - later.size..]
      kept = "{before} "
      continue
    }

    // A phone number can't begin in the middle of another number.
    (digits, after) = cut_digits(rest)
    kept.add(digits)
    rest = after
    if digits.is_empty() { kept.push_char(rest.next_char() else return kept) }
  }
}

fn starts_column(before: Str) -> Bool {
  trim_end(before, is_gap).bytes.last() is none | some(',' | ';' | '\t' | '"' | '(' | '[')
}

// Returns what follows the phone numbers that the text begins with, as in "555-123-4567 / 555-…".
fn after_phones(text: Str, starts_column: Bool = false) -> Str? {
  var rest = try after_phone(after_country_code(text, starts_column))
  while after_phone(after_country_code(trim_start(rest, is_link), false)) is some(after) {
    rest = after
  }

  rest
}

// A 1 that stands by itself may be the apartment of "Apt 1" or "Oak St 1".
fn after_country_code(text: Str, starts_column: Bool) -> Str {
  if text.strip_prefix("+") is some(code) { return trim_start(cut_digits(code).1, is_joint) }
  rest = text.strip_prefix("1") else return text
  (joint, after) = unicode.split_prefix_where(rest, is_joint)
  is_apart = not joint.is_empty() or after.starts_with("(")
  if joint is "-" | "." or (starts_column and is_apart) { after } else { text }
}

// Reads ten digits that are grouped three, three and four, and any extension.
fn after_phone(text: Str) -> Str? {
  in_brackets = after_bracketed_code(text)
  (first, middle) =
    unicode.split_prefix_where(try (in_brackets else after_group(text, 3)), is_joint)
  (second, last) = unicode.split_prefix_where(try after_group(middle, 3), is_joint)

  // The dash of "Apt 101 - 555-0123" sets off a note.
  is_note = first.starts_with(" ") and not first.char_list().all(is_gap) and first != second
  if is_note and in_brackets is none { return none }
  rest = try after_group(last, 4)
  after_extension(rest) else rest
}

fn after_bracketed_code(text: Str) -> Str? {
  inside = try (text.strip_prefix("(") else text.strip_prefix("["))
  rest = trim_start(try after_group(trim_start(inside, is_gap), 3), is_gap)
  rest.strip_prefix(")") else rest.strip_prefix("]")
}

fn after_group(text: Str, size: Size) -> Str? {
  (digits, rest) = cut_digits(text)
  if digits.size == size { rest } else { none }
}

fn after_extension(text: Str) -> Str? {
  (word, rest) = unicode.split_prefix_where(trim_start(text, is_gap), unicode.is_letter)
  (digits, after) = cut_digits(trim_start(rest, c => is_gap(c) or c == '.'))
  if word.lower_ascii() is "x" | "ext" and not digits.is_empty() { after } else { none }
}

// Drops a label that would pass for a door once its number has gone, as "Ph:" and "M:" would.
fn without_label(before: Str) -> Str {
  text = trim_end(before, is_gap).trim_suffix("#")
  (rest, label) = unicode.split_suffix_where(text, c => unicode.is_letter(c) or c is ':' | '.')
  is_label =
    label == "Ph" or label.lower_ascii() is "ph:" | "ph." | "c:" | "h:" | "m:" | "p:" | "t:" | "w:"
  if is_label and starts_column(rest) { rest } else { text }
}

// Drops the marks that only set the number off, as the colon of "12 Oak St: 555-123-4567" does.
fn close_gap(before: Str, after: Str) -> (Str, Str) {
  var left = trim_end(before, is_gap), right = trim_start(after, is_gap)
  if (left.bytes.last(), right.bytes.first()) is (some('('), some(')'))
      | (some('['), some(']'))
      | (some('"'), some('"')) {
    left = trim_end(left[..left.size - 1], is_gap)
    right = trim_start(right[1..], is_gap)
  }

  if left.bytes.last() is none | some('(' | '[') { right = trim_start(right, is_separator) }
  if right.bytes.first() is none | some(')' | ']') { left = trim_end(left, is_separator) }

  // The dash of "12 Oak St - 555-123-4567 dog" sets off the dog too.
  is_word_next = right.char_list().first() is some(c) and unicode.is_word_char(c)
  (if is_word_next { left } else { trim_end(left, is_link) }, right)
}

// A tab parts two columns, and so it's no gap.
fn is_gap(c: Char) -> Bool { c is ' ' | '\u{a0}' | '\u{202f}' }

fn is_dash(c: Char) -> Bool { c is '-' | '\u{2010}'..='\u{2014}' }

// What may come between two groups of digits.
fn is_joint(c: Char) -> Bool { is_gap(c) or is_dash(c) or c is '.' | '/' }

// What may join a phone number to the rest of its line.
fn is_link(c: Char) -> Bool { is_gap(c) or is_dash(c) or c is ':' | '/' }

fn is_separator(c: Char) -> Bool { is_link(c) or c is ',' | ';' | '\t' }

fn cut_digits(text: Str) -> (Str, Str) { unicode.split_prefix_where(text, c => c is '0'..='9') }

fn trim_start(text: Str, is_dropped: fn(Char) -> Bool) -> Str {
  unicode.split_prefix_where(text, is_dropped).1
}

fn trim_end(text: Str, is_dropped: fn(Char) -> Bool) -> Str {
  unicode.split_suffix_where(text, is_dropped).0
}

test "other numbers stay" {
  line = each(
    "12 Oak St Apt 101 - 555-0123",
    "12 Oak St Apt 101 (555-0123)",
    "12 Oak St Apt 101, 555-0123",
    "12 Oak St\t101\t555-0123",
    "120 Oak St Apts 101-118 (2026)",
    "120 Oak St, 02719-2800",
    "12 Oak St, 5551234567",
    "12 Oak St, 1555-123-4567",
    "12 Oak St, 555-123-45678",
  )
  expect removed(line) == line
}

test "a 1 before a phone number is its country code only at the start of a column" {
  expect removed("12 Oak St,1{each(" ", "")}(555) 123-4567").trim() == "12 Oak St"
  expect removed("12 Oak St 1 (555) 123-4567").trim() == "12 Oak St 1"
}

test "a letter or PH is a door, unless it's written as the number's label" {
  door = each("M", "PH", "Apt M:", "B:")
  expect removed("12 Oak St, {door} 555-123-4567").trim() == "12 Oak St, {door.trim_suffix(":")}"
}

test "any text can be searched for them" (before: Text, after: Text) {
  expect not removed("{before},(555) 123-4567,{after}").contains(",(555) 123-4567,")
}
