// Splits a pasted list into its lines.
import ./plain_text { plain_words }

// Lines count from 1.
pub data Line { number: Size, text: Text }

// Ends each line as a browser's text box does, where a bare carriage return ends one too.
pub fn with_line_feeds(text: Str) -> Text { text.replace("\r\n", "\n").replace("\r", "\n") }

// Returns the lines that aren't blank.
pub fn lines_of(text: Str) -> List<Line> {
  var lines = List<Line>()
  for index, line in with_line_feeds(text).lines() {
    if not plain_words(line).is_empty() { lines.push(Line { number: index + 1, text: line }) }
  }

  lines
}

// Keeps the first of the items that come from each line.
pub fn first_of_each_line<T: Copy>(items: [T], number_of: fn(T) -> Size) -> List<T> {
  var seen = Set<Size>()
  items.filter(item => seen.add(number_of(item)))
}
