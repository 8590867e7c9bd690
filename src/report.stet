// Words the report: what's expected now, how it got there, and what doesn't add up. It words the
// outlook too, which is laid out likewise.

import unicode
import ./clashes { Side }
import ./deliveries { Delivery }
import ./departures
import ./history { Entry, History, Known, Timeline }
import ./news
import ./outlook { Chase, Prospect }
import ./plans { Id, Source }
import ./ranges { Day, Range, day_text }
import ./updates { Update }

// With `since`, which is no later than the day, it leaves out what stands where it stood then.
pub fn on(day: Day, all: [Update], since: Day? = none) -> Text {
  text_of(Known.on(day, all), since)
}

pub fn outlook_on(day: Day, all: [Update]) -> Text { outlook_text(Known.on(day, all)) }

// Two files give the same report for a day if they agree on what was published by then. If one has
// no report for that day, the other fails in the same way. That's so with `since` or without, and
// the same goes for the outlook.
pub proof fn later_updates_are_ignored(day: Day, since: Day?, a: [Update], b: [Update]) {
  require identical(
    a.filter(update => update.published <= day),
    b.filter(update => update.published <= day),
  )

  claim if on(day, a, since) returns text { on(day, b, since) returns same and same == text }
  claim if on(day, a, since) fails problem { on(day, b, since) fails same and same == problem }
  claim if outlook_on(day, a) returns text { outlook_on(day, b) returns same and same == text }
  claim if outlook_on(day, a) fails problem { outlook_on(day, b) fails same and same == problem }
}

// Shows how an update was understood, as of its own day. It has to be one of `all`.
pub fn receipt(update: Update, all: [Update]) -> Text {
  story = history.replay(Known.on(update.published, all))
  id = story.things.find_where(thing => thing.key == update.subject.key)
    else panic("the update is one of them")
  entry = story.timelines[id].entries.last() else panic("each update leaves an entry")
  var remarks: List<Text> = [verdict(entry)]
  if entry.is_delay() and causes_text(story, entry) is some(causes) { remarks.push(causes) }
  if not entry.is_done {
    remarks.extend(
      notes_on(story, deliveries.on(update.published, story.things, story.schedule), id)
    )
  }

  "{story.things[id].name}: {range_text(entry.range)} ({remarks.join("; ")})\n"
}

fn text_of(known: Known, since: Day?) -> Text {
  if known.updates.is_empty() { return nothing_promised(known.day) }
  story = history.replay(known)
  listed = news.things_to_list(known, story, since)
  period: Text = if since is some(day) { ", since {day_text(day)}" } else { "" }
  [
    "As of {day_text(known.day)}{period}\n",
    section("Deliveries", delivery_rows(story, listed, known.day)),
    section("History", histories(story, listed, since)),
    section("Contradictions", contradictions(story)),
  ].join("\n")
}

fn outlook_text(known: Known) -> Text {
  if known.updates.is_empty() { return nothing_promised(known.day) }
  story = history.replay(known)
  has_left = departures.have_left(story.things, story.schedule)
  prospects = outlook.on(known.day, story.things, story.schedule, has_left)
  [
    "As of {day_text(known.day)}, if nothing slips further\n",
    section("Still to come", still_to_come(story, prospects, known.day)),
    section(
      "Chase",
      outlook.to_chase(story.things, prospects).map(chase => chase_text(story, chase)),
    ),
  ].join("\n")
}

fn nothing_promised(day: Day) -> Text { "Nothing had been promised by {day_text(day)}.\n" }

fn section(title: Str, lines: [Text]) -> Text {
  if lines.is_empty() { return "{title}\n  none\n" }
  "{title}\n" + lines.map(line => "  {line}\n").join("")
}

fn aligned(rows: [List<Text>]) -> List<Text> {
  unicode.format_table(rows, []).lines().map(line => Text(line.trim_end()))
}

fn range_text(range: Range?) -> Text { range?.text() else "no date" }

fn names_of(story: History, ids: [Id]) -> Text { ids.map(id => story.things[id].name).join(", ") }

fn days(count: Int) -> Text { count.with_noun("day", "days") }

fn delivery_rows(story: History, listed: [Id], today: Day) -> List<Text> {
  all = deliveries.on(today, story.things, story.schedule)
  aligned(listed.map(id => {
    var notes = notes_on(story, all, id)
    if not all[id].ships_in.is_empty() {
      notes.push("ships in {names_of(story, all[id].ships_in)}")
    }

    [story.things[id].name, range_text(story.schedule.forecasts[id].range), notes.join("; ")]
  }))
}

fn notes_on(story: History, all: [Delivery], id: Id) -> List<Text> {
  var notes = List<Text>()
  match all[id].mark {
    some(:done) => return ["done"]
    some(:shipped_in(parcels)) => return ["shipped in {names_of(story, parcels)}"]
    some(:overdue(count)) => notes.push("overdue by {days(count)}")
    none => {}
  }

  thing = story.things[id]
  if thing.has_nothing_promised() { notes.push("nothing promised yet") }
  for milestone in deliveries.awaited_milestones(thing, story.schedule) {
    remark = if all[milestone].mark is some(:overdue(_)) { ", which is overdue" } else { "" }
    notes.push("waits for {story.things[milestone].name}{remark}")
  }

  if deliveries.slowest_in(id, story.things, story.schedule) is some(slowest) {
    label = if slowest.is_holding_up { "held up by" } else { "slowest item:" }
    notes.push("{label} {names_of(story, slowest.items)}")
  }

  notes
}

fn histories(story: History, listed: [Id], since: Day?) -> List<Text> {
  var lines = List<Text>()
  for id in listed {
    timeline = story.timelines[id]
    entries = timeline.entries_after(since)
    if entries.is_empty() { continue }
    lines.push("{story.things[id].name}: {summary(timeline)}")
    rows: List<List<Text>> = entries.map(entry => [
      day_text(entry.day),
      range_text(entry.range),
      verdict(entry),
      reason(story, entry),
    ])
    for row in aligned(rows) { lines.push("  {row}") }
  }

  lines
}

fn summary(timeline: Timeline) -> Text {
  count = timeline.delay_count()
  if count == 0 { return "no delays" }
  delays = count.with_noun("delay", "delays")
  if (timeline.first_deadline, timeline.present_deadline) is (some(promised), some(now))
      and now > promised {
    return "{delays}, {days(now - promised)} later than first promised"
  }

  delays
}

fn verdict(entry: Entry) -> Text {
  moved = if (entry.before?.last, entry.now()?.last) is (some(before), some(now)) {
    " by {days((now - before).abs())}"
  } else {
    ", with no deadline"
  }

  change: Text = match entry.change() {
    none if entry.range is none => "undated"
    none => "first date"
    some(:delayed) => "DELAYED{moved}"
    some(:slipped) => "SLIPPED{moved}"
    some(:narrowed) => "narrowed"
    some(:widened) => "widened"
    some(:earlier) => "earlier"
    some(:unchanged) => "unchanged"
  }

  if entry.is_done { "done, {change}" } else { change }
}

fn reason(story: History, entry: Entry) -> Text {
  var parts = entry.said.map(wording => "\"{wording}\"")
  if causes_text(story, entry) is some(causes) { parts.push(causes) }
  parts.join("; ")
}

fn causes_text(story: History, entry: Entry) -> Text? {
  if entry.causes.is_empty() { return none }
  "{if entry.is_delay() { "because of" } else { "follows" }} {names_of(story, entry.causes)}"
}

fn contradictions(story: History) -> List<Text> {
  var lines = List<Text>()
  for id, thing in story.things {
    for clash in clashes.find(id, thing, story.schedule) {
      lines.push("{thing.name}: {side_text(story, clash.sooner)},")
      lines.push("  but {side_text(story, clash.later)}")
    }
  }

  for circle in story.schedule.circles {
    problem = if circle.size == 1 { "it waits for itself" } else { "these wait for each other" }
    lines.push("{names_of(story, circle)}: {problem}")
  }

  lines
}

fn side_text(story: History, side: Side) -> Text {
  range = side.range.text()
  match side.basis {
    :promise(source) => "{quoted(source)} means {range}"
    :item(id) => "its item {story.things[id].name} is expected {range}"
    :former_link(source, id) => "{quoted(source)} puts it after {story.things[id].name}, so {range}"
  }
}

fn quoted(source: Source) -> Text { "\"{source.wording}\" (said {day_text(source.published)})" }

fn still_to_come(story: History, prospects: [Prospect], today: Day) -> List<Text> {
  var rows = List<List<Text>>()
  for id, prospect in prospects {
    var notes = List<Text>()
    match prospect.standing {
      :left => continue
      :in_circle => notes.push("in a circle")
      :late(count) => notes.push("LATE by {days(count)}")
      :at_risk(count) => notes.push("AT RISK by {days(count)}")
      :undated | :on_time => {}
    }

    if not prospect.held_up_by.is_empty() {
      notes.push("held up by {names_of(story, prospect.held_up_by)}")
    }

    if prospect.soonest is some(day) and day > today { notes.push("not before {day_text(day)}") }
    rows.push([story.things[id].name, range_text(prospect.range), notes.join("; ")])
  }

  aligned(rows)
}

fn chase_text(story: History, chase: Chase) -> Text {
  trouble: Text = if chase.days_overdue is some(late) {
    "overdue by {days(late)}"
  } else {
    "no date"
  }

  line = "{story.things[chase.id].name}: {trouble}"
  if chase.holds_up.is_empty() {
    line
  } else {
    "{line}; holds up {names_of(story, chase.holds_up)}"
  }
}
