// Splits a packet's or a row's line into its values.
import ./station { Channel }

pub type SplitError = empty_cell | mixed_separators

// A line's first comma, semicolon or tab is what sets its cells apart. Spaces set values apart only
// in its first cell, which is all of it if it has none of those. A spreadsheet pads its short rows
// with empty cells, but one anywhere else would shift the counts after it to the wrong time or
// channel.
pub fn split_values(line: Str) -> List<Str> fails SplitError {
  separator =
    line.bytes.first_where(byte => byte is ',' | ';' | '\t') else return line.words().list()
  may_split_a_number = separator == ',' and may_have_comma_in_number(line)
  var values = List<Str>(), is_after_empty_cell = false
  for cell in line.split(separator) {
    if cell.is_blank() {
      is_after_empty_cell = true
    } else if is_after_empty_cell {
      fail SplitError.empty_cell
    } else if not values.is_empty() and (cell.words().list().size > 1 or may_split_a_number) {
      fail SplitError.mixed_separators
    } else {
      for word in cell.words() { values.push(word) }
    }
  }

  values
}

// The whole rule on commas in a line of counts. With no spaces, as in "X,0,2,047", every comma ends
// a value. With spaces, a bare comma between numbers belongs only in a last run of counts, as in
// "X 0.5 12,13". So a comma may be inside a number just when one of these holds:
//
// 1. Spaces set two counts apart before the first comma, as in "X 0.5 12 2,047".
// 2. Commas join two numbers in a word that isn't the last, as in "X 0,5 12".
// 3. The last word reads as one count with thousands commas, and comes after two or more values, as
//    in "X 0.5 2,047".
fn may_have_comma_in_number(line: Str) -> Bool {
  // A packet's counts follow its channel and time, and a row's may follow a time.
  start = line.cut(',').0.words().list()
  is_packet = start.first() is some(first) and Channel.from_name(first.lower_ascii()) is not none
  spaced_counts = start.size - if is_packet { 2 } else { 1 }
  if spaced_counts >= 2 { return true }

  // Each word is a list of the parts that its commas join.
  words = line.words().list().map(parts_of).filter(parts => not parts.is_empty())
  last = words.last() else return false
  earlier = words[..words.size - 1]
  if earlier.any(parts => parts.count(part => part.to_float() is not none) >= 2) { return true }

  earlier.sum(parts => parts.size) >= 2
    and last.size >= 2
    and last[1..].all(part => part.size == 3)
    and read_count(last.join("")) is not none
}

fn parts_of(word: Str) -> List<Str> { word.split(',').list().filter(part => not part.is_empty()) }

pub fn read_count(word: Str) -> i32? { i32.of(try word.to_int()) }
