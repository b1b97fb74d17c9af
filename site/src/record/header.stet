// Reads the lines of a record that describe its station, such as "rate: 100".
import ./station { Azimuth, Gain, Limits, Rate, Station, Thousandths }
import ./values { read_count }

pub table Key | example: Str          | meaning: Str {
  station     | "station: Pinotepa 3" | "the station's name"
  rate        | "rate: 100"           | "samples a second, from 10 to 1000 with up to three decimals"
  gain        | "gain: 4096"          | "counts for one g, as one number or as three for X, Y and Z"
  limit       | "limit: 8192"         | "the sensor's full scale in counts, or its lowest and highest count"
  azimuth     | "azimuth: 27.5"       | "where X points, from 0 to 360 degrees clockwise from north"
}

pub type HeaderError = unreadable(Key) | contradicted(Key) | missing(List<Key>) | uneven_gains

// What the lines so far have said.
pub type Header {
  name: Text? = none,
  rate: Rate? = none,
  gains: [Gain; 3]? = none,
  limits: Limits? = none,
  azimuth: Azimuth? = none,
}

pub fn Header.new() -> Header { Header {} }

// A spreadsheet pads the station's lines with these, to be as wide as its rows.
const empty_cells = ascii_set(",; \t")

// Returns false if the line isn't about the station.
pub fn Header.add_line(edit self, line: Str) -> Bool {
  (label, some(padded)) = line.cut(':') else return false
  key = Key.from_name(label.trim().lower_ascii()) else return false
  value = padded.trim_end_chars(empty_cells)

  // A comma only counts at the end of a word here, so that 1,677,722 is never taken for three
  // gains.
  words = value.words().list().map(word => word.strip_suffix(",") else word)
  match key {
    :station => settle(edit @name, some(Text(value.trim())), key)
    :rate => settle(edit @rate, read_rate(words), key)
    :gain => settle(edit @gains, read_gains(words), key)
    :limit => settle(edit @limits, read_limits(words), key)
    :azimuth => settle(edit @azimuth, read_azimuth(words), key)
  }

  true
}

// A line may be repeated, as when a record is pasted twice. If it differs, two records got mixed.
fn settle<T: Equal + Owned>(edit known: T?, take given: T?, key: Key) {
  if given is none { fail HeaderError.unreadable(key) }
  if known is not none and known != given { fail HeaderError.contradicted(key) }
  known = given
}

// Only the name has a default. A guessed limit could hide clipping, and a guessed gain, rate or
// azimuth would give wrong numbers that look right.
pub fn Header.station(self) -> Station {
  if (@rate, @gains, @limits, @azimuth) is (some(rate), some(gains), some(limits), some(azimuth)) {
    return Station { name: @name else "Unnamed station", rate, gains, limits, azimuth }
  }

  fail HeaderError.missing(Key.all.filter(key => @lacks(key)))
}

fn Header.lacks(self, key: Key) -> Bool {
  match key {
    :station => false
    :rate => @rate is none
    :gain => @gains is none
    :limit => @limits is none
    :azimuth => @azimuth is none
  }
}

fn read_rate(words: [Str]) -> Rate? { Rate.of(try Thousandths.read(words.join(" "))) }

fn read_azimuth(words: [Str]) -> Azimuth? { Azimuth.of(try words.join(" ").to_float()) }

fn read_gains(words: [Str]) -> [Gain; 3]? {
  numbers = words.filter_map(word => word.to_float())
  if numbers.size < words.size { return none }
  if are_uneven(numbers) { fail HeaderError.uneven_gains }
  match numbers {
    [all] => [try Gain.of(all); 3]
    [x, y, z] => [try Gain.of(x), try Gain.of(y), try Gain.of(z)]
    else => none
  }
}

// A sensor's gains are alike, so numbers that are far apart are more likely the pieces of one, as
// in "1 677 722". The bound is a hair over ten, since rounding makes 11.3 more than ten times 1.13.
fn are_uneven(gains: [F64]) -> Bool {
  sizes = gains.map(gain => gain.abs())
  (some(smallest), some(largest)) = (sizes.min(), sizes.max()) else return false
  largest > 10.000_000_000_000_01 * smallest
}

fn read_limits(words: [Str]) -> Limits? {
  match words {
    [full_scale] => {
      high = try read_count(full_scale.strip_prefix("±") else full_scale)
      if high > 0 { Limits { low: -high, high } } else { none }
    }
    [lowest, highest] => {
      (low, high) = (try read_count(lowest), try read_count(highest))
      if low < high { Limits { low, high } } else { none }
    }
    else => none
  }
}
