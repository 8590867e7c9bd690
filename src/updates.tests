import ./helpers { day }

fn said(promise: Str) -> Statement { read_line("2026-01-10 lamp: {promise}").statement }

fn between(first: Str, last: Str) -> Range { Range { first: day(first), last: day(last) } }

const tooling = Name { key: "tooling", text: "Tooling" }

test "a promise can be a period, a deadline or a length of time" {
  expect said("in March.") == :due(between("2026-03-01", "2026-03-31"))
  expect said("March 5th, 2027") == :due(between("2027-03-05", "2027-03-05"))
  expect said(each("by March", "by the end of Q1", "before April"))
    == :due(between("2026-01-10", "2026-03-31"))
  expect said("by 2025") == :due(between("2025-12-31", "2025-12-31"))
  expect said(each("not before June", "after May"))
    == :due(Range { first: day("2026-06-01"), last: none })
  expect said("in 1-2 weeks") == :due(between("2026-01-17", "2026-01-24"))
  expect said("within two weeks") == :due(between("2026-01-10", "2026-01-24"))
  expect said("a month after February") == :due(between("2026-03-01", "2026-03-31"))
  expect said(each("TBD", "unknown")) == :no_date
}

test "a promise can follow a milestone" {
  expect said(each("six weeks after Tooling is finished", "6 weeks after the Tooling"))
    == :follows(tooling, Lag { least: 6, most: 6, unit: :weeks })
  expect said("within a month of Tooling")
    == :follows(tooling, Lag { least: 0, most: 1, unit: :months })
  expect said("after Tooling") == :follows(tooling, lags.any_time)
}

test "what's done was done by the day of the update" {
  expect said("done") == :done(none)
  expect said("finished on 20 December") == :done(between("2025-12-20", "2025-12-20"))
  expect said("shipped in January") == :done(between("2026-01-01", "2026-01-10"))
  expect said("done 2026-01-11") fails :done_in_future
}

test "a parcel lists its items" {
  expect said("contains Tooling,the  Écran")
    == :contains([tooling, Name { key: "écran", text: "Écran" }])
  expect said("contains nothing") == :contains([])
}

test "a mistake in an update is refused with its reason" {
  expect said(
    each("", "soon", "30 February", "by", "6 weeks", "some time after tooling")
  ) fails :bad_promise
  expect said(each("after", "contains a,,b", "contains a: b")) fails :bad_name
  expect said(each("after 9999", "in 9999999 days", "1 day after 9999")) fails :too_late
  expect said("after \u{1b}[2J") fails :control_character
  expect read_line(each("2026-01-10 lamp March", "lamp: March")) fails :bad_shape
  expect read_line(each("2026-02-30 lamp: May", "2026-02 lamp: May")) fails :bad_date
}

// Each form of promise that can hold a date, which goes in place of the @.
const forms: List<Text> = [
  "@",
  "on @",
  "by @",
  "before @",
  "not before @",
  "after @",
  "six weeks after @",
  "1-2 months after the @",
  "within a month of @",
  "within 2 days after @",
  "done @",
  "shipped on @.",
  "@ to 9000",
  "1000 or @",
  "by Q1 1000 to @",
  "after @ or late 9000",
  "after the first half of 1000 to @",
]

// It's said so late that any date can be one on which something was done.
fn said_in(form: Str, date: Str) -> Statement {
  read_line("9999-12-31 lamp: {form.replace("@", date)}").statement
}

test "a date that doesn't exist is refused in each form of promise" {
  date = each(
    "30 February",
    "April 31st",
    "29 Feb 2027",
    "February 29, 2100",
    "2027-02-29",
    "32 May",
    "0 May 2027",
    "2027-13-01",
    "2027-13",
    "2027-05-00",
    "March 42027",
    "31/4/2027",
    "31/4/27",
    "31.4.2027",
    "31 Sept",
    "Feb. 30",
    "30-Feb-2027",
    "28 to 30 February",
  )

  for form in forms { expect said_in(form, date) fails :bad_promise }
}

test "each form of promise takes a month's last day, and refuses the next" (month: time.YearMonth) {
  year = month.year.clamp(1001, 8999)
  last = time.YearMonth { ..month, year }.last_day().day
  name = time.month_names[month.month - 1]
  spelling = each("# {name} {year}", "{name} #th, {year}", "{year}-{month.month}-#")
  for form in forms {
    expect said_in(form, spelling.replace("#", "{last}")) is :due(_) | :done(_)
    expect said_in(form, spelling.replace("#", "{last + 1}")) fails :bad_promise
  }
}

// A period of whole months, as it's written and as the calendar has it.
data Whole { text: Text, first: Day, last: Day }
type WrittenYear = Int where 1001 <= it <= 9998

// Returns the month, and the quarter, the half and the year that it's in.
fn wholes_around(year: time.Year, month: time.Month) -> List<Whole> {
  names: List<(Int, Text)> = [
    (1, Text(time.month_names[month - 1])),
    (3, "Q{(month + 2) / 3}"),
    (6, "H{(month + 5) / 6}"),
    (12, ""),
  ]

  names.map(((length, name)) => {
    start = (month - 1) / length * length + 1
    Whole {
      text: "{name} {year}".trim(),
      first: time.YearMonth { year, month: start }.first_day().day_number(),
      last: time.YearMonth { year, month: start + length - 1 }.last_day().day_number(),
    }
  })
}

test "a promise with one end reaches the edge that it names" (
  year: WrittenYear,
  month: time.Month,
) {
  for whole in wholes_around(year, month) {
    for form in ["by @", "by the end of @", "before the end of @", "before end @"] {
      expect said_in(form, whole.text) is :due(range) and range.last == whole.last
    }

    for form in ["before @", "before the start of @", "before early @"] {
      expect said_in(form, whole.text) is :due(range) and range.last == whole.first - 1
    }

    for form in ["not before @", "after the start of @", "after the beginning of @"] {
      expect said_in(form, whole.text) == :due(Range { first: whole.first, last: none })
    }

    for form in ["after @", "after the end of @", "after late @"] {
      expect said_in(form, whole.text) == :due(Range { first: whole.last + 1, last: none })
    }
  }
}

type MonthsApart = Int where 0 <= it <= 2
type WholeKind = Int where 0 <= it <= 3

test "a choice covers both of its periods and no more, in either order" (
  year: WrittenYear,
  month: time.Month,
  apart: MonthsApart,
  kinds: [WholeKind; 2],
) {
  now = time.YearMonth { year, month }
  soon = now.plus_months(apart) else panic("it's in the calendar")
  a = wholes_around(year, month)[kinds[0]]
  b = wholes_around(soon.year, soon.month)[kinds[1]]
  both = Range { first: min(a.first, b.first), last: max(a.last, b.last) }
  for one in [a.text, a.text.replace(" {year}", "")] {
    for other in [b.text, b.text.replace(" {soon.year}", "")] {
      // A year that's only written once is shared, so it can't say that there are two.
      if soon.year != year and (one == a.text) != (other == b.text) { continue }
      for choice in ["{one} or {other}", "{other} or {one}"] {
        expect read_line("{now.first_day()} lamp: {choice}").statement == :due(both)
      }
    }
  }
}

// Two days that are this near the update's can't be taken for those of another year.
type DaysAway = Int where 0 <= it <= 150

fn day_in_words(day: Day, has_year: Bool) -> Text {
  date = time.Date.from_day_number(day)
  short = "{date.day} {time.month_names[date.month - 1]}"
  if has_year { "{short} {date.year}" } else { short }
}

// The form has PAST and SOON in place of its days. Returns none if it leads past the year 9999.
fn said_between(form: Str, past: Day, today: Day, soon: Day, has_year: Bool) -> Statement? {
  promise =
    form.replace("PAST", day_in_words(past, has_year)).replace("SOON", day_in_words(soon, has_year))
  update = read_line("{ranges.day_text(today)} lamp: {promise}") catch :too_late { return none }
  update.statement
}

test "a promise that's under way means the same without its year" (
  year: WrittenYear,
  month: time.Month,
  back: DaysAway,
  ahead: DaysAway,
) {
  today = time.YearMonth { year, month }.last_day().day_number()
  under_way: List<Text> = [
    "SOON",
    "by SOON",
    "PAST to SOON",
    "PAST or SOON",
    "done PAST",
    "done PAST to SOON",
    "done PAST or SOON",
    "{back + ahead} days after PAST",
    "within {back + ahead} days of PAST",
    "{back} weeks after SOON",
    "a day after PAST to SOON",
  ]

  for form in under_way {
    // Days that are half a year apart may be a choice that has the later one first.
    if form.contains(" or ") and back + ahead > 182 { continue }
    expect said_between(form, today - back, today, today + ahead, has_year: false)
      == said_between(form, today - back, today, today + ahead, has_year: true)
  }
}

table Joint | text: Str {
  space     | " "
  dash      | "-"
  long_dash | "–"
  slash     | "/"
  dot       | "."
  dot_space | ". "
  comma     | ", "
}

test "a date is never a milestone, however it's spelled" (
  year: WrittenYear,
  month: time.Month,
  number: time.Day,
  joint: Joint,
) {
  full = time.month_names[month - 1]
  name = each(full[..], full.first_bytes(3), "Sept")
  spellings: List<Text> = [
    name,
    "{name}!",
    "{number}{name}",
    "{number}_{name}",
    "{name}_{number}th_{year}",
    "{number}_{month}_{year}",
    "{year}_{month}_{number}",
    "{month}/{number}/{year % 100}",
    "{name}_December",
    "1 to {number}_{name}",
    "early to mid_{name}",
    "Q{(month + 2) / 3}_{year}",
    "Q1_Q2",
  ]

  for spelling in spellings {
    promise = "a week after {spelling.replace("_", joint.text)}"
    expect (said(promise) catch :bad_promise { continue }) is :due(_)
  }
}

table TimeUnit | text: Str {
  day          | "day"
  weeks        | "Weeks"
  months       | "months"
  years        | "years"
}

test "a length of time is never a milestone, even one that can't be read" (
  from: u64,
  to: u8,
  joint: Joint,
  unit: TimeUnit,
) {
  amounts: List<Text> = [
    "{from}",
    "{from}{joint.text}{to}",
    "{from} to {to}",
    "the {to}",
    "a",
    "Two or three",
    "twenty-one",
    "a few",
    "a couple of",
    "half a",
  ]

  form = each("after @", "a week after @.", "within a month of @!")
  for amount in amounts {
    expect said(form.replace("@", "{amount} {unit.text}")) fails :bad_promise
  }
}

test "a milestone's name may have a length of time in it" {
  name = each("launch day", "week 2", "May day", "day", "2 weeks of testing", "batch 2 week")
  expect said("after {name}") is :follows(milestone, _) and milestone.text == name
  expect said("after 7 Days ships") is :follows(game, _) and game.text == "7 Days"
}

test "a span that ends before it starts is no milestone" {
  expect said("after May 2027 to May 2026") fails :bad_promise
}

test "a milestone's name may have a number or a month in it" {
  name = each("batch 2", "45", "2-3", "1.2", "H4", "May fair", "30 February run", "May to ship")
  expect said("{each("after", "a week after")} {name}") is :follows(milestone, _)
    and milestone.text == name
}

type DoneWord = done | finished | complete | completed | shipped | delivered

fn endings_with(word: DoneWord) -> List<Text> {
  verbs: List<Text> = ["is", "are", "has", "have", "has been", "have been"]
  verbs.map(verb => "{verb} {word.name}") + ["finishes", "completes", "ships"]
}

test "an ending such as \"is finished\" leaves the milestone's name that comes before it" (
  word: DoneWord,
  is_loud: Bool,
) {
  // Some of these would be dates, or lose an ending, if they stood alone.
  names = ["Tooling", "H1", "has", "been", "ships", "cargo ships"].map(name => Text(name))
    + endings_with(word).map(ending => "Tooling {ending}")
  form = each("after @", "six weeks after the @.", "within a month of @")
  for name in names {
    for ending in endings_with(word) {
      written = "{name} {if is_loud { ending.upper_ascii() } else { ending }}"
      expect said(form.replace("@", written)) is :follows(milestone, _) and milestone.text == name
    }
  }
}

test "a name keeps what's only like an ending" {
  name = each("ships", "finishes", "tooling has", "tooling been done", "tooling has been", "x done")
  expect said("after {each("", "the ")}{name}") is :follows(milestone, _) and milestone.text == name
}

table NamePiece | text: Str {
  word          | "lamp"
  capital       | "Écran"
  article       | "The "
  space         | " "
  dot           | "."
  comma         | ","
  colon         | ":"
}

// Returns the key of the one item or milestone that a promise names, or none if it's refused.
fn key_in(promise: Str) -> Text? {
  match said(promise) catch :bad_name { return none } {
    :contains([name]) | :follows(name, _) => name.key
    else => panic("it names one thing")
  }
}

test "a name is the same thing wherever it's written, or is refused everywhere" (
  start: List<NamePiece>,
  middle: List<NamePiece>,
  end: List<NamePiece>,
) {
  // A comma at either end of a name would belong to the sentence around it.
  parts = [start.filter(piece => piece != :comma), middle, end.filter(piece => piece != :comma)]
  name = parts.map(part => part.first_items(3).map(piece => piece.text).join("")).join("x")
  date = time.Date { year: 2026, month: 1, day: 10 }
  key: Text? = some(read_line(line_for(date, name, "May").text).subject.key) catch :bad_name {
    none
  }

  for form in ["after @", "a week after the @.", "after @ is finished"] {
    expect key_in(form.replace("@", name)) == key
  }

  if not name.has(',') { expect key_in("contains {name}{each("", ".")}") == key }
}

table Parting | text: Str {
  comma       | ", "
  tight_comma | ","
  word        | " and "
  capitals    | "\u{a0}AND\t"
  both        | ", and "
  tight_both  | " ,And "
}

table Reward | text: Str {
  plain      | "lamp"
  article    | "the Shade"
  ampersand  | "salt & pepper"
  ends_so    | "stand"
  starts_so  | "Andy Jr."
  hyphens    | "rock-and-roll mug"
}

test "a list has each item that's written in it, whatever parts them" (
  first: Reward,
  rest: List<(Parting, Reward)>,
) {
  list = first.text + rest.map(((parting, reward)) => parting.text + reward.text).join("")
  rewards = [first] + rest.map(((_, reward)) => reward)
  expect said("contains {list}.")
    == :contains(rewards.map(reward => read_line("2026-01-10 {reward.text}: May").subject))
}

test "what parts two items is in no name, and needs an item on each side" (
  one: Reward,
  parting: Parting,
  other: Reward,
) {
  name = "{one.text}{parting.text}{other.text}"
  expect read_line("2026-01-10 {name}: May") fails :bad_name
  for form in [
    "after @",
    "a week after @ is finished",
    "within a month of the @",
    "contains {parting.text}@",
    "contains @{parting.text}",
    "contains @{parting.text}.",
    "contains @ and {parting.text}@",
  ] {
    expect said(form.replace("@", name)) fails :bad_name
  }
}

test "a file may have comments, blank lines and odd spaces" {
  updates = read_all("\u{feff}# my lamp\r\n\r\n 2026-01-10\tThe Lamp :  late\u{a0}May\r\n")
  expect updates is [only] and only.subject.key == "lamp" and only.wording == "late May"
  expect read_all("# note\n2026-01-10 lamp: soon\n") fails BadLine {
    number: 2,
    problem: :bad_promise,
  }
}

table Piece | text: Str {
  update    | "2026-01-10 lamp: after May"
  entered   | "2026-01-11 box: June"
  longer    | "2026-01-11 box: June 2027"
  comment   | "# 2026-01-11 box: June"
  space     | " "
  mark      | "\u{feff}"
  lf        | "\n"
  cr_lf     | "\r\n"
  cr        | "\r"
}

test "entering a line keeps each update that a file had, however it ends" (pieces: List<Piece>) {
  file = pieces.map(piece => piece.text).join(each("", "\n"))
  line = line_for(time.Date { year: 2026, month: 1, day: 11 }, " the box", "June ")
  before = read_all(file) catch _ { return }
  update = read_line(Piece.entered.text)
  after = read_all(with_line(file, line))
  expect after == before + [update] or (after == before and before.has(update))
}

const vocabulary: List<Text> = [
  "by", "before", "not", "after", "in", "within", "of", "to", "done", "contains", "is", "the", ",",
  "late", "mid-", "q4", "february", "29", "1000", "9999", "0", "4294967295", "months", "weeks", "x",
]

test "any mix of a promise's words is read or refused, without a panic" (
  picks: List<u8>,
  late: Bool,
) {
  promise = picks.map(pick => vocabulary[Int(pick) % vocabulary.size]).join(" ")
  _ = read_line("{if late { "9999-12-31" } else { "1000-01-01" }} lamp: {promise}") catch _ {
    return
  }
}
