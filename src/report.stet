// Words the report: what's expected now, how it got there, and what doesn't add up.

import ./clashes { Side }
import ./deliveries { Status }
import ./history { History, Known }
import ./layout { aligned, days, names_of, nothing_promised, range_text, section }
import ./news
import ./plans { Id, Source }
import ./ranges { Day, day_text }
import ./timelines { Entry, Timeline }
import ./updates { Update }

// With `since`, which is no later than the day, it leaves out what stands where it stood then.
pub fn on(day: Day, all: [Update], since: Day? = none) -> Text {
  text_of(Known.on(day, all), since)
}

// Two files give the same report for a day if they agree on what was published by then. If one has
// no report for that day, the other fails in the same way. That's so with `since` or without.
pub proof fn later_updates_are_ignored(day: Day, since: Day?, a: [Update], b: [Update]) {
  require identical(
    a.filter(update => update.published <= day),
    b.filter(update => update.published <= day),
  )

  claim if on(day, a, since) returns text { on(day, b, since) returns same and same == text }
  claim if on(day, a, since) fails problem { on(day, b, since) fails same and same == problem }
}

// Shows how an update was understood, as of its own day. It has to be one of `all`.
pub fn receipt(update: Update, all: [Update]) -> Text {
  story = history.replay(Known.on(update.published, all))
  id = story.things.find_where(thing => thing.key == update.subject.key)
    else panic("the update is one of them")
  entry = story.timelines[id].entries.last() else panic("each update leaves an entry")
  var remarks: List<Text> = [verdict(entry)]
  if entry.is_delay() and causes_text(story, entry) is some(causes) { remarks.push(causes) }
  if not entry.is_done {
    statuses = deliveries.on(update.published, story.things, story.schedule)
    remarks.extend(notes_on(story, statuses, id))
  }

  "{story.things[id].name}: {range_text(entry.range)} ({remarks.join("; ")})\n"
}

fn text_of(known: Known, since: Day?) -> Text {
  if known.updates.is_empty() { return nothing_promised(known.day) }
  story = history.replay(known)
  listed = news.things_to_list(known, story, since)
  period: Text = if since is some(day) { ", since {day_text(day)}" } else { "" }
  [
    "As of {day_text(known.day)}{period}\n",
    section("Deliveries", delivery_rows(story, listed, known.day)),
    section("History", histories(story, listed, since)),
    section("Contradictions", contradictions(story)),
  ].join("\n")
}

fn delivery_rows(story: History, listed: [Id], today: Day) -> List<Text> {
  statuses = deliveries.on(today, story.things, story.schedule)
  aligned(listed.map(id => {
    var notes = notes_on(story, statuses, id)
    if not statuses[id].ships_in.is_empty() {
      notes.push("ships in {names_of(story, statuses[id].ships_in)}")
    }

    [story.things[id].name, range_text(story.schedule.forecasts[id].range), notes.join("; ")]
  }))
}

fn notes_on(story: History, statuses: [Status], id: Id) -> List<Text> {
  var notes = List<Text>()
  match statuses[id].mark {
    some(:done) => return ["done"]
    some(:shipped_in(parcels)) => return ["shipped in {names_of(story, parcels)}"]
    some(:overdue(count)) => notes.push("overdue by {days(count)}")
    none => {}
  }

  thing = story.things[id]
  if thing.has_nothing_promised() { notes.push("nothing promised yet") }
  for milestone in deliveries.awaited_milestones(thing, story.schedule) {
    remark = if statuses[milestone].mark is some(:overdue(_)) { ", which is overdue" } else { "" }
    notes.push("waits for {story.things[milestone].name}{remark}")
  }

  if deliveries.slowest_in(id, story.things, story.schedule) is some(slowest) {
    label = if slowest.is_holding_up { "held up by" } else { "slowest item:" }
    notes.push("{label} {names_of(story, slowest.items)}")
  }

  notes
}

fn histories(story: History, listed: [Id], since: Day?) -> List<Text> {
  var lines = List<Text>()
  for id in listed {
    timeline = story.timelines[id]
    entries = timeline.entries_after(since)
    if entries.is_empty() { continue }
    lines.push("{story.things[id].name}: {summary(timeline)}")
    rows: List<List<Text>> = entries.map(entry => [
      day_text(entry.day),
      range_text(entry.range),
      verdict(entry),
      reason(story, entry),
    ])
    for row in aligned(rows) { lines.push("  {row}") }
  }

  lines
}

fn summary(timeline: Timeline) -> Text {
  count = timeline.delay_count()
  if count == 0 { return "no delays" }
  delays = count.with_noun("delay", "delays")
  lost = timeline.days_lost() else return delays
  "{delays}, {days(lost)} later than first promised"
}

fn verdict(entry: Entry) -> Text {
  moved = if (entry.before?.last, entry.now()?.last) is (some(before), some(now)) {
    " by {days((now - before).abs())}"
  } else {
    ", with no deadline"
  }

  change: Text = match entry.change() {
    none if entry.range is none => "undated"
    none => "first date"
    some(:delayed) => "DELAYED{moved}"
    some(:slipped) => "SLIPPED{moved}"
    some(:narrowed) => "narrowed"
    some(:widened) => "widened"
    some(:earlier) => "earlier"
    some(:unchanged) => "unchanged"
  }

  if entry.is_done { "done, {change}" } else { change }
}

fn reason(story: History, entry: Entry) -> Text {
  var parts = entry.said.map(wording => "\"{wording}\"")
  if causes_text(story, entry) is some(causes) { parts.push(causes) }
  parts.join("; ")
}

fn causes_text(story: History, entry: Entry) -> Text? {
  if entry.causes.is_empty() { return none }
  "{if entry.is_delay() { "because of" } else { "follows" }} {names_of(story, entry.causes)}"
}

fn contradictions(story: History) -> List<Text> {
  var lines = List<Text>()
  for id, thing in story.things {
    for clash in clashes.find(id, thing, story.schedule) {
      lines.push("{thing.name}: {side_text(story, clash.sooner)},")
      lines.push("  but {side_text(story, clash.later)}")
    }
  }

  for circle in story.schedule.circles {
    problem = if circle.size == 1 { "it waits for itself" } else { "these wait for each other" }
    lines.push("{names_of(story, circle)}: {problem}")
  }

  lines
}

fn side_text(story: History, side: Side) -> Text {
  range = side.range.text()
  match side.basis {
    :promise(source) => "{quoted(source)} means {range}"
    :item(id) => "its item {story.things[id].name} is expected {range}"
    :former_link(source, id) => "{quoted(source)} puts it after {story.things[id].name}, so {range}"
  }
}

fn quoted(source: Source) -> Text { "\"{source.wording}\" (said {day_text(source.published)})" }
