// Reads periods such as "March", "the second quarter" and "mid May to June 2027".

import time
import ./glibc { Glibc }
import ./ranges { Day, Range }

pub data Period { first: Day, last: Day } where first <= last

pub fn Period.range(self) -> Range { Range { first: @first, last: @last } }

// Says how to choose a year that was left out.
pub type Guess =
  | next(Day)    // the first such period that hasn't ended by this day
  | latest(Day)  // the last one that has begun by this day

// Returns none if the words aren't a period that exists. They have to be in lower case.
pub fn read(words: [Text], guess: Guess) -> Period? {
  kept = meaningful(words)
  at = kept.find_where(word => word is "to" | "or") else return (try read_phrase(kept)).place(guess)
  from = try read_phrase(kept[..at])
  to = try read_phrase(kept[at + 1..])
  (start, end) = try place_in_order(from, to, guess)
  if kept[at] == "to" { return join(start, end) }

  // A choice may have the later period first, as "June or May" does.
  if place_apart(from, to, guess) is some((a, b)) and gap(a, b) <= gap(start, end) {
    return covering(a, b)
  }

  covering(start, end)
}

// Places two periods so that the second follows the first, unless both have years.
fn place_in_order(from: Phrase, to: Phrase, guess: Guess) -> (Period, Period)? {
  if from.year is not none or has_begun_again(from, to, guess) {
    start = try from.place(guess)
    end = try to.place(:next(start.first))
    if to.year is none and skips_a_year(start.first, end.first) { return none }
    return (start, end)
  }

  end = try to.place(guess)
  start = try from.place(:latest(end.last))
  if skips_a_year(start.last, end.last) { none } else { (start, end) }
}

// Places each period by itself, though they share a year that only one of them has.
fn place_apart(a: Phrase, b: Phrase, guess: Guess) -> (Period, Period)? {
  one = try Phrase { ..a, year: a.year else b.year }.place(guess)
  other = try Phrase { ..b, year: b.year else a.year }.place(guess)
  (one, other)
}

fn gap(a: Period, b: Period) -> Int { max(a.first, b.first) - min(a.last, b.last) }

fn covering(a: Period, b: Period) -> Period {
  Period { first: min(a.first, b.first), last: max(a.last, b.last) }
}

// Whether a span with no year has begun since its end last came round, as "March to April" has in
// March. That one is then the latest.
fn has_begun_again(from: Phrase, to: Phrase, guess: Guess) -> Bool {
  guess is :latest(_)
    and to.year is none
    and (from.place(guess), to.place(guess)) is (some(start), some(end))
    and start.first > end.last
}

// One end of a span takes its year from the other. If that's a February 29 which the year doesn't
// have, the search goes on to a leap year, and finds a day that nobody meant.
fn skips_a_year(from: Day, to: Day) -> Bool { to - from > 365 }

// Turns "the start of June" into "June". Returns none if the words don't name a start.
pub fn whose_start(words: [Text]) -> List<Text>? {
  kept = meaningful(words)
  if kept is ["start" | "beginning", ..] { copy kept[1..] } else { none }
}

// Turns "the end of June" into "June". Returns none if the words don't name an end.
pub fn whose_end(words: [Text]) -> List<Text>? {
  kept = meaningful(words)
  if kept is ["end", ..] { copy kept[1..] } else { none }
}

// Whether the words are written as a period is, even if it doesn't exist, like "30 February", or
// isn't spelled in a way that can be read, like "5 Sept".
pub fn looks_like_one(words: [Text]) -> Bool {
  var has_period = false, pieces = List<Text>()
  for side in meaningful(words).split_where(word => word is "to" | "or") {
    if read_phrase(side) is none { pieces.append(pieces_of(side)) } else { has_period = true }
  }

  if not pieces.all(piece => names_months(piece) or goes_in_date(piece)) { return false }

  // Numbers by themselves could be a name.
  has_year = pieces.size > 1 and pieces.any(piece => piece.to_u64() is some(year) and year >= 1000)
  has_slashes = words.any(word => word.count("/") == 2)
  has_period or has_year or has_slashes or pieces.any(piece => names_months(piece))
}

const separators = ascii_set(" -/.!?()")

// Splits the words at any punctuation, and leaves out those such as "the".
pub fn pieces_of(words: [Text]) -> List<Text> {
  parts = words.join(" ").replace("–", "-").split_in(separators).map(part => Text(part))
  meaningful(parts.filter(part => not part.is_empty()))
}

const numerals = ascii_set("0123456789")

// Whether it's a quarter, a half or a month, which may have a day joined to it.
fn names_months(word: Str) -> Bool {
  name = word.trim_chars(numerals)
  name == "sept" or scan(name, "%B") is not none or part_of_year(word) is not none
}

fn goes_in_date(word: Str) -> Bool {
  word is "to" | "or" or third_named(word) is not none or without_ordinal(word).to_u64() is not none
}

fn meaningful(words: [Text]) -> List<Text> {
  words.filter(word => word is not "the" | "of" | "in" | "on").flat_map(word => split_prefix(word))
}

// Turns "mid-march" into "mid" and "march".
fn split_prefix(word: Str) -> List<Text> {
  if word.cut('-') is (prefix, some(rest)) and third_named(prefix) is not none {
    return [prefix, rest]
  }

  [word]
}

// Reads one day, written as YYYY-MM-DD.
pub fn read_day(text: Str) -> Day? {
  phrase = try scan(text, "%Y-%m-%d")
  (try phrase.in_year(try phrase.year)).first
}

fn join(start: Period, end: Period) -> Period? {
  if start.first > end.last { none } else { Period { first: start.first, last: end.last } }
}

// A period as it was written, which may not have a year yet.
data Phrase { year: time.Year?, extent: Extent }

type Extent =
  | months(first: time.Month, last: time.Month)
  // If there's no last day, these run to the end of the month.
  | days(month: time.Month, first: time.Day, last: time.Day?)

// February 29 can be eight years away.
const years_to_search = 8

fn Phrase.place(self, guess: Guess) -> Period? {
  if @year is some(year) { return @in_year(year) }

  for distance in 0..=years_to_search {
    match guess {
      :next(day) => if @in_year(year_of(day) + distance) is some(found) and found.last >= day {
        return found
      }
      :latest(day) => if @in_year(year_of(day) - distance) is some(found) and found.first <= day {
        return found
      }
    }
  }

  none
}

fn Phrase.in_year(self, number: Int) -> Period? {
  year = try time.Year.of(number)
  match @extent {
    :months(first, last) => Period { first: day_of(year, first, 1), last: month_end(year, last) }
    :days(month, first, last) => {
      // timegm would carry February 30 over into March.
      end = month_end(year, month)
      if (last else first) > end - day_of(year, month, 1) + 1 { return none }
      Period {
        first: day_of(year, month, first),
        last: if last is some(day) { day_of(year, month, day) } else { end },
      }
    }
  }
}

const seconds_per_day = 86_400

fn day_of(year: time.Year, month: Int, day: Int) -> Day {
  Glibc.timegm(i16(year), i16(month), i16(day)) / seconds_per_day
}

fn month_end(year: time.Year, month: time.Month) -> Day { day_of(year, month + 1, 0) }

fn year_of(day: Day) -> Int { time.Date.from_day_number(day).year }

table Third | first_day: time.Day | last_day: time.Day? {
  early     | 1                   | 10
  mid       | 11                  | 20
  late      | 21                  | none
}

table third_named(word: Str) -> Third? {
  "early" or "start" or "beginning" => :early
  "mid" or "middle"                 => :mid
  "late" or "end"                   => :late
  else                              => none
}

fn read_phrase(words: [Text]) -> Phrase? {
  third = third_named(try words.first()) else return read_whole(words)
  whole = try read_whole(words[1..])
  :months(first, last) = whole.extent else return none
  if first == last {
    return Phrase { ..whole, extent: :days(first, third.first_day, third.last_day) }
  }

  // Quarters, halves and years all divide into thirds of whole months.
  length = (last - first + 1) / 3
  start = first + Int(third) * length
  Phrase { ..whole, extent: :months(start, start + length - 1) }
}

const formats: List<Text> = [
  "%Y-%m-%d", "%d %B %Y", "%B %d %Y", "%d %B", "%B %d", "%Y-%m", "%B %Y", "%B", "%Y",
]

fn read_whole(words: [Text]) -> Phrase? {
  if read_part_of_year(words) is some(phrase) { return phrase }

  text = words.map(word => without_ordinal(word)).join(" ")
  for format in formats {
    // A space in a format can match nothing, which would make "March 42027" the 4th of March.
    if format.count(" ") == text.count(" ") and scan(text, format) is some(phrase) { return phrase }
  }

  none
}

// Turns "3rd" into "3".
fn without_ordinal(word: Str) -> Str {
  for ending in ["st", "nd", "rd", "th"] {
    if word.strip_suffix(ending) is some(digits) and digits.to_u64() is not none { return digits }
  }

  word
}

// Each field that the text left out makes the period wider.
fn scan(text: Str, format: Str) -> Phrase? {
  fields = try Glibc.strptime(text, format)

  // %Y would take the 27 of "March 27" for a year.
  if fields.year is some(year) and year < 1000 { return none }

  month = fields.month else return Phrase { year: fields.year, extent: :months(1, 12) }
  day = fields.day else return Phrase { year: fields.year, extent: :months(month, month) }
  Phrase { year: fields.year, extent: :days(month, day, day) }
}

// strptime has no format for these.
table part_of_year(name: Str) -> Extent? {
  "q1" or "first quarter" or "1st quarter"  => :months(1, 3)
  "q2" or "second quarter" or "2nd quarter" => :months(4, 6)
  "q3" or "third quarter" or "3rd quarter"  => :months(7, 9)
  "q4" or "fourth quarter" or "4th quarter" => :months(10, 12)
  "h1" or "first half" or "1st half"        => :months(1, 6)
  "h2" or "second half" or "2nd half"       => :months(7, 12)
  else                                      => none
}

// The year may come before the name or after it.
fn read_part_of_year(words: [Text]) -> Phrase? {
  if part_of_year(words.join(" ")) is some(extent) { return Phrase { year: none, extent } }
  if scan(try words.first(), "%Y") is some(whole_year) {
    return Phrase { ..whole_year, extent: try part_of_year(words[1..].join(" ")) }
  }

  whole_year = try scan(try words.last(), "%Y")
  Phrase { ..whole_year, extent: try part_of_year(words[..words.size - 1].join(" ")) }
}
