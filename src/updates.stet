// Reads the backer's file, which has a line such as "2026-01-10 lamp: March" for each update.

import time
import unicode
import ./lags { Lag }
import ./periods { Period }
import ./ranges { Day, Range }

// A reward, a milestone or a parcel. Two names with the same key are the same thing.
pub data Name { key: Text, text: Text }

pub type Statement =
  | due(Range)
  | done(Range?)  // none if no date is given
  | follows(milestone: Name, lag: Lag)
  | contains(List<Name>)
  | no_date

pub data Update { published: Day, subject: Name, statement: Statement, wording: Text }

pub table Problem   | message: Str {
  bad_shape         | "expected DATE NAME: PROMISE, as in 2026-01-10 lamp: March"
  bad_date          | "the update's date has to be a real day, written as YYYY-MM-DD"
  bad_name          | "a name can't be empty, or have a colon, a comma or the word 'and' in it"
  bad_promise       | "can't read that promise. Try March, 5 May 2027, Q2, by June or 6 weeks after tooling"
  done_in_future    | "it can't be done later than the update that says so"
  too_late          | "that's after the year 9999"
  control_character | "there's a control character in it"
}

pub data BadLine { number: Int, problem: Problem }

// Returns the updates in the file's order. Blank lines and those that start with # are skipped.
// So is one that can't be read, if it's dated after `needed_until`.
pub fn read_all(file: Str, needed_until: Day = ranges.last_day) -> List<Update> {
  var updates = List<Update>()
  for index, line in file.trim_prefix("\u{feff}").lines() {
    if line.is_blank() or line.trim_start().starts_with("#") { continue }
    update = read_line(line) catch problem {
      if date_of(line) is some(published) and published > needed_until { continue }
      fail BadLine { number: index + 1, problem }
    }

    updates.push(update)
  }

  updates
}

const date_characters = ascii_set("0123456789-")

// Returns the date that a line starts with, whatever follows it.
fn date_of(line: Str) -> Day? {
  text = unicode.trim(line)
  periods.read_day(text.first_bytes(text.bytes.skip(0, date_characters)))
}

pub spec fn is_one_line(text: [u8]) -> Bool {
  every byte in text { byte != '\n' and byte != '\r' }
}

pub type Line { pub readonly text: Text }
  // What's entered can't bring a second line in with it.
  claim is_one_line(@text)

// Whether the new text has each line of the old one as it was, and then one more. A CR at the very
// end of the old text may become part of its last line's ending.
pub spec fn adds_line(was: [u8], line: [u8], now: [u8]) -> Bool {
  kept = was.line_list()
  last = kept.size - 1
  now.line_list() == kept + [line]
    or (was.ends_with("\r")
      and last >= 0
      and kept[last].size > 0
      and now.line_list() == kept[..last] + [kept[last][..kept[last].size - 1], line])
}

pub spec fn is_entered(was: Str, line: Line, now: [u8]) -> Bool {
  if was.lines().has(line.text) { now == was } else { adds_line(was, line.text, now) }
}

// Returns the line for an update that's entered on the command line. It still has to be read.
pub fn line_for(published: time.Date, name: Str, promise: Str) -> Line {
  Line { text: "{published} {read_name(words_of(name)).text}: {words_of(promise).join(" ")}" }
}

// Returns the file with a line added, unless it has that line already. So it's safe to enter an
// update again after a crash.
pub fn with_line(file: Str, line: Line) -> Text {
  claim result.starts_with(file)
  claim is_entered(file, line, result)

  if file.lines().has(line.text) { return file }
  separator = if file.is_empty() or file.ends_with("\n") { "" } else { "\n" }
  proof appending_adds_line(file, line.text)
  "{file}{separator}{line.text}\n"
}

proof fn appending_adds_line(file: [u8], line: [u8]) {
  require is_one_line(line)
  decreases file.size

  claim if file.size == 0 or file[file.size - 1] == '\n' {
    (file + line + "\n").line_list() == file.line_list() + [line]
  } else {
    adds_line(file, line, file + "\n" + line + "\n")
  }

  skip_to_is(line + "\n", 0, '\n', line.size)
  prove (line + "\n").line_list() == [line]
  if file.size == 0 { return }
  end = file.find_or_end('\n')
  skip_to_is(file + "\n" + line + "\n", 0, '\n', end)
  if end == file.size {
    prove (file + "\n" + line + "\n")[end + 1..] == line + "\n"
  } else {
    rest = file[end + 1..]
    appending_adds_line(rest, line)
    skip_to_is(file + line + "\n", 0, '\n', end)
    prove (file + line + "\n")[end + 1..] == rest + line + "\n"
    prove (file + "\n" + line + "\n")[end + 1..] == rest + "\n" + line + "\n"
  }
}

pub fn read_line(line: Str) -> Update {
  (head, some(promise)) = line.cut(':') else fail Problem.bad_shape
  words = words_of(head)
  if words.size < 2 { fail Problem.bad_shape }
  published = periods.read_day(words[0]) else fail Problem.bad_date
  subject = read_name(words[1..])
  wording = words_of(promise).join(" ")
  Update { published, subject, statement: read_statement(wording, published), wording }
}

// Text that's pasted from a web page may have other kinds of space in it, such as no-break ones.
fn words_of(text: Str) -> List<Text> {
  claim if succeeds {
    every word in result { is_one_line(word) }
  }

  var spaced = ""
  for character in text.chars {
    if character.is_unsafe_to_print() and character != '\t' { fail Problem.control_character }
    spaced.push_char(if character.is_space() { ' ' } else { character })
  }

  spaced.words().map(word => Text(word))
}

fn read_name(words: [Text]) -> Name {
  var start = 0
  while start + 1 < words.size and words[start].lower_ascii() == "the" { start += 1 }
  text = words[start..].join(" ")
  if text.is_empty() or text.has(':') or text.has(',') { fail Problem.bad_name }

  // At the end of a promise, a name's own full stop can't be told from the sentence's.
  var key = unicode.name_key(text)
  while key.ends_with(".") or key.ends_with(" ") { _ = key.pop() }
  if key.words().has("and") { fail Problem.bad_name }
  Name { key, text }
}

// Items are parted by a comma, by "and", or by the two together.
fn read_items(list: Str) -> List<Name> {
  var items = List<Name>()
  for at, part in list.split(',').list() {
    words = words_of(part)
    names = words.split_where(word => word.lower_ascii() == "and")
    has_both = at > 0 and names is [[], _, ..]
    for name in names[if has_both { 1 } else { 0 }..] { items.push(read_name(name)) }
  }

  items
}

fn read_statement(wording: Str, published: Day) -> Statement {
  sentence = wording.trim_suffix(".")
  if sentence.cut(' ') is (verb, some(items)) and verb.lower_ascii() == "contains" {
    if items.lower_ascii() == "nothing" { return :contains([]) }
    return :contains(read_items(items))
  }

  written = words_of(sentence.replace(",", " "))
  words = written.map(word => word.lower_ascii())
  if words is ["unknown" | "tbd"] { return :no_date }
  if words.first() is some(verb) and means_done(verb) {
    return :done(read_done(words[1..], published))
  }

  if read_due(words, published) is some(range) { return :due(range) }
  (lag, name_at) = read_link(words) else fail Problem.bad_promise
  if read_start(words[name_at..], lag, published) is some(period) {
    return :due(lag.after(period.range()) else fail Problem.too_late)
  }

  awaited = words[name_at..]
  if periods.looks_like_one(awaited) or lags.looks_like_one(periods.pieces_of(awaited)) {
    fail Problem.bad_promise
  }

  milestone = read_name(without_done(written[name_at..]))

  // Its words have lost their commas, so a name that had one isn't in the sentence.
  if not sentence.contains(milestone.text) { fail Problem.bad_name }
  :follows(milestone, lag)
}

fn means_done(word: Str) -> Bool {
  word is "done" | "finished" | "complete" | "completed" | "shipped" | "delivered"
}

// Turns "tooling is finished" or "tooling ships" into "tooling". "the ships" is a name by itself.
fn without_done(words: [Text]) -> [Text] {
  ending_size = match words.last_items(3).map(word => word.lower_ascii()) {
    ["has" | "have", "been", verb] if means_done(verb) => 3
    [.., "is" | "are" | "has" | "have", verb] if means_done(verb) => 2
    [.., word, "finishes" | "completes" | "ships"] if word != "the" => 1
    else => 0
  }

  words[..words.size - ending_size]
}

fn read_done(words: [Text], published: Day) -> Range? {
  if words.is_empty() { return none }
  period = periods.read(words, :latest(published)) else fail Problem.bad_promise
  if period.first > published { fail Problem.done_in_future }
  Range { first: period.first, last: min(period.last, published) }
}

// Reads a promise that doesn't depend on a milestone.
fn read_due(words: [Text], published: Day) -> Range? {
  match words {
    ["by", ..] => until((try read_period(words[1..], published)).last, published)
    ["before", ..] if periods.whose_end(words[1..]) is some(whole) => {
      until((try read_period(whole, published)).last, published)
    }
    ["before", ..] => until((try read_period(words[1..], published)).first - 1, published)
    ["not", "before", ..] => onward((try read_period(words[2..], published)).first)
    ["after", ..] if periods.whose_start(words[1..]) is some(whole) => {
      onward((try read_period(whole, published)).first)
    }
    ["after", ..] => {
      end = (try read_period(words[1..], published)).last
      onward(Day.of(end + 1) else fail Problem.too_late)
    }
    ["in", ..] if lags.read(words[1..]) is some(lag) => counted_from(published, lag)
    ["within", ..] => counted_from(published, Lag { ..try lags.read(words[1..]), least: 0 })
    else => (try read_period(words, published)).range()
  }
}

fn until(deadline: Day, published: Day) -> Range {
  Range { first: min(published, deadline), last: deadline }
}

fn onward(first: Day) -> Range { Range { first, last: none } }

fn counted_from(published: Day, lag: Lag) -> Range {
  lag.after(Range.of_day(published)) else fail Problem.too_late
}

// Reads the start of "six weeks after tooling", "within a month of tooling" or "after tooling".
// Returns the lag, and where the milestone's name begins.
fn read_link(words: [Text]) -> (Lag, Size)? {
  if words is ["after", ..] { return (lags.any_time, 1) }
  if words is ["within", ..] {
    at = try words.find_where(word => word is "of" | "after")
    return (Lag { ..try lags.read(words[1..at]), least: 0 }, at + 1)
  }

  at = try words.find("after")
  (try lags.read(words[..at]), at + 1)
}

// Reads the period that a length of time counts from. With no year, that may be one that has ended,
// if it's nearer than the next and the time hasn't run out.
fn read_start(words: [Text], lag: Lag, published: Day) -> Period? {
  next = try read_period(words, published)
  latest = periods.read(words, :latest(published)) else return next
  is_nearer = published - latest.last < next.first - published
  is_running = lag.after(latest.range()) is some(range) and not range.ends_before(published)
  if is_nearer and is_running { latest } else { next }
}

fn read_period(words: [Text], published: Day) -> Period? { periods.read(words, :next(published)) }
