// Splits text into plain words, and says what a word is made of.
import unicode

// Splits text into lowercase words, without the periods and apostrophes that people often omit.
pub fn plain_words(text: Str) -> List<Text> {
  plain = unicode.lower(unicode.nfc(text)).replace("'", "").replace("’", "")
  spaced = plain.replace(".", " ").replace("#", " # ").replace("–", "-").replace("½", " 1/2")
  unicode.words(spaced).map(word => Text(word))
}

pub fn has_digit(word: Str) -> Bool { word.bytes.any(byte => byte.is_digit()) }

pub fn starts_with_digit(word: Str) -> Bool { word.size > 0 and word[0].is_digit() }

pub fn is_letter(word: Str) -> Bool { word.size == 1 and word[0] is 'a'..='z' }

// Only the ending is looked at, so this is for a word that starts with a digit.
pub fn is_ordinal(word: Str) -> Bool {
  ["st", "nd", "rd", "th"].any(ending => word.ends_with(ending))
}
