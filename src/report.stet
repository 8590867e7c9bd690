// Words the report: what's expected now, how it got there, and what doesn't add up. It words the
// outlook too, which is laid out likewise.

import unicode
import ./clashes { Side }
import ./departures
import ./forecasts
import ./history { Entry, History, Known, Timeline }
import ./news { Mark, Position }
import ./outlook { Chase, Prospect }
import ./plans { Id, Source }
import ./ranges { Day, Range, day_text }
import ./updates { Update }

// With `since`, which is no later than the day, it leaves out what stands where it stood then.
pub fn on(day: Day, all: [Update], since: Day? = none) -> Text {
  text_of(Known.on(day, all), since)
}

pub fn outlook_on(day: Day, all: [Update]) -> Text { outlook_text(Known.on(day, all)) }

// Two files give the same report for a day if they agree on what was published by then. If one has
// no report for that day, the other fails in the same way. That's so with `since` or without, and
// the same goes for the outlook.
pub proof fn later_updates_are_ignored(day: Day, since: Day?, a: [Update], b: [Update]) {
  require identical(
    a.filter(update => update.published <= day),
    b.filter(update => update.published <= day),
  )

  claim if on(day, a, since) returns text { on(day, b, since) returns same and same == text }
  claim if on(day, a, since) fails problem { on(day, b, since) fails same and same == problem }
  claim if outlook_on(day, a) returns text { outlook_on(day, b) returns same and same == text }
  claim if outlook_on(day, a) fails problem { outlook_on(day, b) fails same and same == problem }
}

// Shows how an update was understood, as of its own day. It has to be one of `all`.
pub fn receipt(update: Update, all: [Update]) -> Text {
  story = history.replay(Known.on(update.published, all))
  id = story.things.find_where(thing => thing.key == update.subject.key)
    else panic("the update is one of them")
  entry = story.timelines[id].entries.last() else panic("each update leaves an entry")
  packing = Packing.of(story)
  notes = if entry.is_done { List<Text>() } else { notes_on(story, packing, id, update.published) }
  var remarks: List<Text> = [verdict(entry)]
  if entry.is_delay() and causes_text(story, entry) is some(causes) { remarks.push(causes) }
  remarks.extend(notes)
  "{story.things[id].name}: {range_text(entry.range)} ({remarks.join("; ")})\n"
}

fn text_of(known: Known, since: Day?) -> Text {
  if known.updates.is_empty() { return nothing_promised(known.day) }
  story = history.replay(known)
  listed = things_to_list(known, story, since)
  period: Text = if since is some(day) { ", since {day_text(day)}" } else { "" }
  [
    "As of {day_text(known.day)}{period}\n",
    section("Deliveries", deliveries(story, listed, known.day)),
    section("History", histories(story, listed, since)),
    section("Contradictions", contradictions(story)),
  ].join("\n")
}

// `story` is the history of what's known.
fn things_to_list(known: Known, story: History, since: Day?) -> List<Id> {
  claim if succeeds { news.is_in_order(result, story.things.size) }
  claim if succeeds and since is none { result.size == story.things.size }

  // The backer misses nothing by a thing that's left out: it was there when she last looked, it has
  // the same range, it's no more or less done, and no delay has left it with another working range.
  claim if succeeds
      and since is some(looked)
      and history.replay(Known.on(looked, known.updates)) returns then {
    every id in 0..story.things.size {
      result.has(id)
        or (id < then.things.size
          and then.schedule.forecasts[id].range == story.schedule.forecasts[id].range
          and then.schedule.forecasts[id].is_done == story.schedule.forecasts[id].is_done
          and if news.has_delay_after(story.timelines[id], looked) {
            then.memories[id].working_range(then.schedule.forecasts[id], then.things[id])
              == story.memories[id].working_range(story.schedule.forecasts[id], story.things[id])
          })
    }
  }

  day = since else return List<Id>.filled_by(story.things.size, id => id)
  earlier = history.replay(Known.on(day, known.updates))
  news.changed(day, positions(earlier, day), positions(story, known.day), story.timelines)
}

fn outlook_text(known: Known) -> Text {
  if known.updates.is_empty() { return nothing_promised(known.day) }
  story = history.replay(known)
  has_left = departures.have_left(story.things, story.schedule)
  prospects = outlook.on(known.day, story.things, story.schedule, has_left)
  [
    "As of {day_text(known.day)}, if nothing slips further\n",
    section("Still to come", still_to_come(story, prospects, known.day)),
    section(
      "Chase",
      outlook.to_chase(story.things, prospects).map(chase => chase_text(story, chase)),
    ),
  ].join("\n")
}

fn nothing_promised(day: Day) -> Text { "Nothing had been promised by {day_text(day)}.\n" }

fn section(title: Str, lines: [Text]) -> Text {
  if lines.is_empty() { return "{title}\n  none\n" }
  "{title}\n" + lines.map(line => "  {line}\n").join("")
}

fn aligned(rows: [List<Text>]) -> List<Text> {
  unicode.format_table(rows, []).lines().map(line => Text(line.trim_end()))
}

fn range_text(range: Range?) -> Text { range?.text() else "no date" }

fn names_of(story: History, ids: [Id]) -> Text { ids.map(id => story.things[id].name).join(", ") }

fn days(count: Int) -> Text { count.with_noun("day", "days") }

// Each list has an item for each thing.
data Packing {
  parcels: List<List<Id>>,  // those that it ships in
  has_left: List<Bool>,     // it's done, or is inside a parcel that is, at any depth
}

fn Packing.of(story: History) -> Packing {
  var parcels = List.filled(story.things.size, List<Id>())
  for id, thing in story.things {
    for item in thing.items { parcels[item].push(id) }
  }

  Packing { parcels, has_left: departures.have_left(story.things, story.schedule) }
}

fn positions(story: History, today: Day) -> List<Position> {
  packing = Packing.of(story)
  List.filled_by(story.things.size, id => Position {
    range: story.schedule.forecasts[id].range,
    mark: mark_of(story, packing, id, today),
    working_range: story.memories[id].working_range(story.schedule.forecasts[id], story.things[id]),
  })
}

// Returns the mark that the thing's notes begin with, if they have one.
fn mark_of(story: History, packing: Packing, id: Id, today: Day) -> Mark? {
  if story.schedule.forecasts[id].is_done { return :done }
  if packing.has_left[id] { return :shipped }
  if days_overdue(story, packing, id, today) is none { none } else { :overdue }
}

fn deliveries(story: History, listed: [Id], today: Day) -> List<Text> {
  packing = Packing.of(story)
  aligned(listed.map(id => {
    var notes = notes_on(story, packing, id, today)
    if not packing.has_left[id] and not packing.parcels[id].is_empty() {
      notes.push("ships in {names_of(story, packing.parcels[id])}")
    }

    [story.things[id].name, range_text(story.schedule.forecasts[id].range), notes.join("; ")]
  }))
}

fn notes_on(story: History, packing: Packing, id: Id, today: Day) -> List<Text> {
  if story.schedule.forecasts[id].is_done { return ["done"] }
  sent = packing.parcels[id].filter(parcel => packing.has_left[parcel])
  if not sent.is_empty() { return ["shipped in {names_of(story, sent)}"] }

  thing = story.things[id]
  var notes = List<Text>()
  if days_overdue(story, packing, id, today) is some(late) { notes.push("overdue by {days(late)}") }
  if thing.has_nothing_promised() { notes.push("nothing promised yet") }
  for milestone in Set.of(thing.links.map(link => link.milestone)) {
    if story.schedule.forecasts[milestone].is_done { continue }
    is_overdue = days_overdue(story, packing, milestone, today) is not none
    remark = if is_overdue { ", which is overdue" } else { "" }
    notes.push("waits for {story.things[milestone].name}{remark}")
  }

  if hold_up(story, id) is some(note) { notes.push(note) }
  notes
}

// Returns none unless the thing is past its deadline, and still to come.
fn days_overdue(story: History, packing: Packing, id: Id, today: Day) -> Int? {
  deadline = try story.schedule.forecasts[id].range?.last
  if deadline < today and not packing.has_left[id] { today - deadline } else { none }
}

// The slowest items don't hold a parcel up if it has a later deadline for some other reason.
fn hold_up(story: History, parcel: Id) -> Text? {
  forecast = story.schedule.forecasts[parcel]
  items = story.things[parcel].items.filter(
    item => not forecasts.is_passed_over(story.things[item], forecast.has_own_range)
  )
  slowest = story.schedule.slowest_items(items)
  ready = story.schedule.forecasts[try slowest.first()].range
  has_slack = ready is some(range) and (forecast.range?.ends_later_than(range) else true)
  "{if has_slack { "slowest item:" } else { "held up by" }} {names_of(story, slowest)}"
}

fn histories(story: History, listed: [Id], since: Day?) -> List<Text> {
  var lines = List<Text>()
  for id in listed {
    timeline = story.timelines[id]
    entries = timeline.entries_after(since)
    if entries.is_empty() { continue }
    lines.push("{story.things[id].name}: {summary(timeline)}")
    rows: List<List<Text>> = entries.map(entry => [
      day_text(entry.day),
      range_text(entry.range),
      verdict(entry),
      reason(story, entry),
    ])
    for row in aligned(rows) { lines.push("  {row}") }
  }

  lines
}

fn summary(timeline: Timeline) -> Text {
  count = timeline.delay_count()
  if count == 0 { return "no delays" }
  delays = count.with_noun("delay", "delays")
  if (timeline.first_deadline, timeline.present_deadline) is (some(promised), some(now))
      and now > promised {
    return "{delays}, {days(now - promised)} later than first promised"
  }

  delays
}

fn verdict(entry: Entry) -> Text {
  moved = if (entry.before?.last, entry.now()?.last) is (some(before), some(now)) {
    " by {days((now - before).abs())}"
  } else {
    ", with no deadline"
  }

  change: Text = match entry.change() {
    none if entry.range is none => "undated"
    none => "first date"
    some(:delayed) => "DELAYED{moved}"
    some(:slipped) => "SLIPPED{moved}"
    some(:narrowed) => "narrowed"
    some(:widened) => "widened"
    some(:earlier) => "earlier"
    some(:unchanged) => "unchanged"
  }

  if entry.is_done { "done, {change}" } else { change }
}

fn reason(story: History, entry: Entry) -> Text {
  var parts = entry.said.map(wording => "\"{wording}\"")
  if causes_text(story, entry) is some(causes) { parts.push(causes) }
  parts.join("; ")
}

fn causes_text(story: History, entry: Entry) -> Text? {
  if entry.causes.is_empty() { return none }
  "{if entry.is_delay() { "because of" } else { "follows" }} {names_of(story, entry.causes)}"
}

fn contradictions(story: History) -> List<Text> {
  var lines = List<Text>()
  for id, thing in story.things {
    for clash in clashes.find(id, thing, story.schedule) {
      lines.push("{thing.name}: {side_text(story, clash.sooner)},")
      lines.push("  but {side_text(story, clash.later)}")
    }
  }

  for circle in story.schedule.circles {
    problem = if circle.size == 1 { "it waits for itself" } else { "these wait for each other" }
    lines.push("{names_of(story, circle)}: {problem}")
  }

  lines
}

fn side_text(story: History, side: Side) -> Text {
  range = side.range.text()
  match side.basis {
    :promise(source) => "{quoted(source)} means {range}"
    :item(id) => "its item {story.things[id].name} is expected {range}"
    :former_link(source, id) => "{quoted(source)} puts it after {story.things[id].name}, so {range}"
  }
}

fn quoted(source: Source) -> Text { "\"{source.wording}\" (said {day_text(source.published)})" }

fn still_to_come(story: History, prospects: [Prospect], today: Day) -> List<Text> {
  var rows = List<List<Text>>()
  for id, prospect in prospects {
    var notes = List<Text>()
    match prospect.standing {
      :left => continue
      :in_circle => notes.push("in a circle")
      :late(count) => notes.push("LATE by {days(count)}")
      :at_risk(count) => notes.push("AT RISK by {days(count)}")
      :undated | :on_time => {}
    }

    if not prospect.held_up_by.is_empty() {
      notes.push("held up by {names_of(story, prospect.held_up_by)}")
    }

    if prospect.soonest is some(day) and day > today { notes.push("not before {day_text(day)}") }
    rows.push([story.things[id].name, range_text(prospect.range), notes.join("; ")])
  }

  aligned(rows)
}

fn chase_text(story: History, chase: Chase) -> Text {
  trouble: Text = if chase.days_overdue is some(late) {
    "overdue by {days(late)}"
  } else {
    "no date"
  }

  line = "{story.things[chase.id].name}: {trouble}"
  if chase.holds_up.is_empty() {
    line
  } else {
    "{line}; holds up {names_of(story, chase.holds_up)}"
  }
}
