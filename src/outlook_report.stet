// Words the outlook: when each thing can really come, and what to chase.

import ./departures
import ./history { History, Known }
import ./layout { aligned, days, names_of, nothing_promised, range_text, section }
import ./outlook { Chase, Prospect }
import ./ranges { Day, day_text }
import ./updates { Update }

pub fn on(day: Day, all: [Update]) -> Text { text_of(Known.on(day, all)) }

// Two files give the same outlook for a day if they agree on what was published by then. If one has
// no outlook for that day, the other fails in the same way.
pub proof fn later_updates_are_ignored(day: Day, a: [Update], b: [Update]) {
  require identical(
    a.filter(update => update.published <= day),
    b.filter(update => update.published <= day),
  )

  claim if on(day, a) returns text { on(day, b) returns same and same == text }
  claim if on(day, a) fails problem { on(day, b) fails same and same == problem }
}

fn text_of(known: Known) -> Text {
  if known.updates.is_empty() { return nothing_promised(known.day) }
  story = history.replay(known)
  has_left = departures.have_left(story.things, story.schedule)
  prospects = outlook.on(known.day, story.things, story.schedule, has_left)
  [
    "As of {day_text(known.day)}, if nothing slips further\n",
    section("Still to come", still_to_come(story, prospects, known.day)),
    section(
      "Chase",
      outlook.to_chase(story.things, prospects).map(chase => chase_text(story, chase)),
    ),
  ].join("\n")
}

fn still_to_come(story: History, prospects: [Prospect], today: Day) -> List<Text> {
  var rows = List<List<Text>>()
  for id, prospect in prospects {
    var notes = List<Text>()
    match prospect.standing {
      :left => continue
      :in_circle => notes.push("in a circle")
      :late(count) => notes.push("LATE by {days(count)}")
      :at_risk(count) => notes.push("AT RISK by {days(count)}")
      :undated | :on_time => {}
    }

    if not prospect.held_up_by.is_empty() {
      notes.push("held up by {names_of(story, prospect.held_up_by)}")
    }

    if prospect.soonest is some(day) and day > today { notes.push("not before {day_text(day)}") }
    rows.push([story.things[id].name, range_text(prospect.range), notes.join("; ")])
  }

  aligned(rows)
}

fn chase_text(story: History, chase: Chase) -> Text {
  trouble: Text = if chase.days_overdue is some(late) {
    "overdue by {days(late)}"
  } else {
    "no date"
  }

  line = "{story.things[chase.id].name}: {trouble}"
  if chase.holds_up.is_empty() {
    line
  } else {
    "{line}; holds up {names_of(story, chase.holds_up)}"
  }
}
