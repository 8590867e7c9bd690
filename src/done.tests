// What a report of being done means, once a thing has shipped or if it's said again.

import ./helpers { changes_of, replayed, report_of }
import ./model { Published, Step, Subject }
import ./model_report
import ./ranges { Day, day_text }
import ./stories

test "noting that a reward arrived leaves its parcel done" {
  lines: List<Str> = [
    "2026-01-10 box: contains lamp, extras",
    "2026-01-10 extras: contains shade, bulb",
    "2026-01-10 lamp: May",
    "2026-01-10 shade: May",
    "2026-01-10 bulb: May",
    "2026-05-10 box: shipped",
    "2026-05-14 lamp: delivered",
    "2026-05-20 shade: done",
  ]
  expect report_of(lines, "2026-06-15") == """
    As of 2026-06-15

    Deliveries
      box     2026-05-10                done
      lamp    2026-05-10                done
      extras  2026-05-10 to 2026-05-31  shipped in box
      shade   2026-05-10                done
      bulb    2026-05-01 to 2026-05-31  shipped in extras

    History
      box: no delays
        2026-01-10  2026-05-01 to 2026-05-31  first date      "contains lamp, extras"
        2026-05-10  2026-05-10                done, narrowed  "shipped"
      lamp: no delays
        2026-01-10  2026-05-01 to 2026-05-31  first date      "May"
        2026-05-14  2026-05-10                done, narrowed  "delivered"
      extras: no delays
        2026-01-10  2026-05-01 to 2026-05-31  first date  "contains shade, bulb"
        2026-05-20  2026-05-10 to 2026-05-31  narrowed    follows shade
      shade: no delays
        2026-01-10  2026-05-01 to 2026-05-31  first date      "May"
        2026-05-20  2026-05-10                done, narrowed  "done"
      bulb: no delays
        2026-01-10  2026-05-01 to 2026-05-31  first date  "May"

    Contradictions
      none

    """
}

test "a reward that is done on a later date still contradicts its parcel" {
  lines: List<Str> = [
    "2026-01-10 box: contains lamp",
    "2026-01-10 lamp: May",
    "2026-05-10 box: shipped",
    "2026-05-20 lamp: done 14 May",
  ]
  expect report_of(lines, "2026-06-15") == """
    As of 2026-06-15

    Deliveries
      box   2026-05-14  overdue by 32 days
      lamp  2026-05-14  done

    History
      box: 1 delay
        2026-01-10  2026-05-01 to 2026-05-31  first date         "contains lamp"
        2026-05-10  2026-05-10                done, narrowed     "shipped"
        2026-05-20  2026-05-14                DELAYED by 4 days  because of lamp
      lamp: no delays
        2026-01-10  2026-05-01 to 2026-05-31  first date      "May"
        2026-05-20  2026-05-14                done, narrowed  "done 14 May"

    Contradictions
      box: "shipped" (said 2026-05-10) means 2026-05-10,
        but its item lamp is expected 2026-05-14

    """
}

test "a shipped reward's bare done never puts it after a parcel that it's in" (seed: u64) {
  steps = stories.shipping_story(seed)
  before = replayed(steps)
  for id, thing in before.things {
    subject = Subject.from_name(thing.name) else panic("the steps name nothing else")
    shipments = model.shipments(steps, subject)
    if not thing.items.is_empty() or model.is_done(steps, subject) or shipments.is_empty() {
      continue
    }

    after = replayed(steps, "2026-02-10 {thing.name}: delivered")
    reward = after.schedule.forecasts[id]
    expect reward.is_done
    expect reward.range?.last is some(last) and shipments.all(parcel => last <= parcel.last)

    // A bundle that gains a date may bring out another item that's later than its parcel.
    if before.schedule.forecasts.any(forecast => forecast.range is none) { continue }
    for other, was in before.schedule.forecasts {
      now = after.schedule.forecasts[other]
      if was.is_done { expect now.is_done and now.range == was.range }
    }
  }
}

fn expect_as_in_model(steps: [Step]) {
  text = report_of([model.file_of(steps)], "2026-02-01")
  expect helpers.section_of(text, "History") == model_report.histories(steps)
  expect helpers.section_of(text, "Contradictions") == model_report.contradictions(steps)
}

test "the report matches the model as parcels and rewards are reported done" (seed: u64) {
  expect_as_in_model(stories.shipping_story(seed))
}

// Returns the lamp's line in Deliveries, once it has been said to be done on 1 June.
fn lamp_after(lines: [Str], promise: Str) -> Text {
  text = report_of(["2026-01-10 lamp: May"] + lines + ["2026-06-01 lamp: {promise}"], "2026-06-15")
  helpers.section_of(text, "Deliveries")[0]
}

test "of several done parcels, a reward takes the one that ends first, and then starts first" {
  parcels = each<List<Str>>(
    ["2026-01-10 box: contains lamp", "2026-01-10 bag: contains lamp"],
    ["2026-01-10 bag: contains lamp", "2026-01-10 box: contains bag"],
    ["2026-01-10 box: contains lamp", "2026-01-10 bag: contains box"],
  )
  box = parcels + ["2026-05-25 box: shipped 5 May to 12 May"]
  expect lamp_after(box + ["2026-05-25 bag: shipped 2 May to 20 May"], "done")
    == "lamp 2026-05-05 to 2026-05-12 done"
  expect lamp_after(box + ["2026-05-25 bag: shipped 2 May to 12 May"], "done")
    == "lamp 2026-05-02 to 2026-05-12 done"
}

test "each reward that's delivered takes its own soonest parcel, at any depth" {
  lines: List<Str> = [
    "2026-01-10 crate: contains bag",
    "2026-01-10 bag: contains lamp",
    "2026-01-10 box: contains lamp, shade",
    "2026-01-10 lamp: May",
    "2026-01-10 shade: May",
    "2026-05-25 box: shipped 2 May to 20 May",
    "2026-05-25 crate: shipped 5 May to 12 May",
    "2026-06-01 lamp: delivered",
    "2026-06-01 shade: delivered",
  ]
  expect report_of(lines, "2026-06-15") == """
    As of 2026-06-15

    Deliveries
      crate  2026-05-05 to 2026-05-12  done
      bag    2026-05-05 to 2026-05-12  shipped in crate
      lamp   2026-05-05 to 2026-05-12  done
      box    2026-05-02 to 2026-05-20  done
      shade  2026-05-02 to 2026-05-20  done

    History
      crate: no delays
        2026-01-10  2026-05-01 to 2026-05-31  first date      "contains bag"
        2026-05-25  2026-05-05 to 2026-05-12  done, narrowed  "shipped 5 May to 12 May"
      bag: no delays
        2026-01-10  2026-05-01 to 2026-05-31  first date  "contains lamp"
        2026-06-01  2026-05-05 to 2026-05-12  narrowed    follows lamp
      lamp: no delays
        2026-01-10  2026-05-01 to 2026-05-31  first date      "May"
        2026-06-01  2026-05-05 to 2026-05-12  done, narrowed  "delivered"
      box: no delays
        2026-01-10  2026-05-01 to 2026-05-31  first date      "contains lamp, shade"
        2026-05-25  2026-05-02 to 2026-05-20  done, narrowed  "shipped 2 May to 20 May"
      shade: no delays
        2026-01-10  2026-05-01 to 2026-05-31  first date      "May"
        2026-06-01  2026-05-02 to 2026-05-20  done, narrowed  "delivered"

    Contradictions
      none

    """
}

test "a bare done keeps a thing's own range, and ignores a parcel that ships that day" {
  box = ["2026-01-10 box: contains lamp"]
  expect lamp_after(box + ["2026-06-01 box: shipped 10 May"], "done") == "lamp 2026-06-01 done"
  expect lamp_after(box + ["2026-05-10 box: shipped", "2026-05-14 lamp: done 3 May"], "done")
    == "lamp 2026-05-03 done"
}

test "done again is unchanged, unless the first report wasn't believed" {
  lines: List<Str> = [
    "2026-01-10 lamp: two weeks after tooling",
    "2026-01-10 tooling: May",
    "2026-01-10 box: contains shade",
    "2026-01-10 shade: June",
    "2026-05-10 tooling: done",
    "2026-05-10 box: done",
    "2026-06-10 tooling: finished",
    "2026-06-10 box: done",
  ]
  expect report_of(lines, "2026-06-15") == """
    As of 2026-06-15

    Deliveries
      lamp     2026-05-24                overdue by 22 days
      tooling  2026-05-10                done
      box      2026-06-10                done
      shade    2026-06-01 to 2026-06-30  shipped in box

    History
      lamp: no delays
        2026-01-10  2026-05-15 to 2026-06-14  first date  "two weeks after tooling"
        2026-05-10  2026-05-24                narrowed    follows tooling
      tooling: no delays
        2026-01-10  2026-05-01 to 2026-05-31  first date       "May"
        2026-05-10  2026-05-10                done, narrowed   "done"
        2026-06-10  2026-05-10                done, unchanged  "finished"
      box: no delays
        2026-01-10  2026-06-01 to 2026-06-30  first date      "contains shade"
        2026-05-10  2026-06-01 to 2026-06-30  unchanged       "done"
        2026-06-10  2026-06-10                done, narrowed  "done"
      shade: no delays
        2026-01-10  2026-06-01 to 2026-06-30  first date  "June"

    Contradictions
      none

    """
}

test "saying done again, with no date, moves nothing" (
  seed: u64,
  subject: Subject,
  finish: model.Finish,
) {
  steps = stories.story(seed) + [Step { day: 14, subject, act: :done(finish) }]
  before = replayed(steps)
  word = each("done", "Shipped.")
  for id, thing in before.things {
    if not before.schedule.forecasts[id].is_done { continue }
    after = replayed(steps, "2026-02-10 {thing.name}: {word}\n2027-03-10 {thing.name}: {word}")
    for other, was in before.schedule.forecasts {
      now = after.schedule.forecasts[other]
      expect (now.range, now.is_done) == (was.range, was.is_done)
      expect after.timelines[other].delay_count() == before.timelines[other].delay_count()
    }
  }
}

test "a date still corrects a report of being done, and a new promise ends it" {
  done = "2026-05-10 lamp: done"
  expect changes_of([done, "2026-06-10 lamp: done 10 June", "2026-07-10 lamp: done"])
    == [none, :delayed, :unchanged]
  expect changes_of([done, "2026-06-10 lamp: TBD", "2026-07-10 lamp: done"])
    == [none, none, :delayed]
}

test "a dated report of being done means the days that it shares with the last" {
  lines: List<Str> = [
    "2026-01-10 tooling: May",
    "2026-01-10 lamp: six weeks after tooling",
    "2026-05-15 tooling: done in May",
    "2026-05-15 proofs: done in May",
    "2026-05-15 artwork: done 10 May",
    "2026-06-02 tooling: done in May",
    "2026-06-02 proofs: done mid May",
    "2026-06-02 artwork: done 12 May",
  ]
  expect report_of(lines, "2026-06-15") == """
    As of 2026-06-15

    Deliveries
      tooling  2026-05-01 to 2026-05-15  done
      lamp     2026-06-12 to 2026-06-26
      proofs   2026-05-11 to 2026-05-15  done
      artwork  2026-05-12                done

    History
      tooling: no delays
        2026-01-10  2026-05-01 to 2026-05-31  first date       "May"
        2026-05-15  2026-05-01 to 2026-05-15  done, narrowed   "done in May"
        2026-06-02  2026-05-01 to 2026-05-15  done, unchanged  "done in May"
      lamp: no delays
        2026-01-10  2026-06-12 to 2026-07-12  first date  "six weeks after tooling"
        2026-05-15  2026-06-12 to 2026-06-26  narrowed    follows tooling
      proofs: no delays
        2026-05-15  2026-05-01 to 2026-05-15  done, first date  "done in May"
        2026-06-02  2026-05-11 to 2026-05-15  done, narrowed    "done mid May"
      artwork: 1 delay, 2 days later than first promised
        2026-05-15  2026-05-10  done, first date         "done 10 May"
        2026-06-02  2026-05-12  done, DELAYED by 2 days  "done 12 May"

    Contradictions
      none

    """
}

test "a report that shares a day with a done thing's range only narrows it" (
  seed: u64,
  skipped: u8,
  days_before: u8,
  days_after: u8,
) {
  steps =
    stories.shipping_story(seed) + stories.story(seed).filter(model_report.is_link).first_items(2)
  before = replayed(steps)
  for id, was in before.schedule.forecasts {
    if not was.is_done { continue }
    (some(first), some(last)) =
      (was.range?.first, was.range?.last) else panic("it was done by then")
    shared = first + Int(skipped) % (last - first + 1)
    (from, to) = (Day(shared - days_before), Day(shared + days_after))

    // A parcel is never expected before an item, so a report that ends sooner isn't believed.
    thing = before.things[id]
    if thing.items.any(item => (before.schedule.forecasts[item].range?.first else to) > to) {
      continue
    }

    after = replayed(steps, "2027-01-10 {thing.name}: done {day_text(from)} to {day_text(to)}")
    now = after.schedule.forecasts[id]
    expect now.is_done and (now.range?.first, now.range?.last) == (max(first, from), min(last, to))
    expect after.timelines[id].delay_count() == before.timelines[id].delay_count()
  }
}

test "repeating a report of being done, word for word, moves nothing" (
  seed: u64,
  subject: Subject,
  finish: model.Finish,
) {
  others = stories.story(seed).filter(step => step.subject != subject or step.day < 14)
  steps = others + [Step { day: 14, subject, act: :done(finish) }]
  if not model.is_done(steps, subject) { return }
  after = replayed(steps, "2026-02-10 {subject.name}: {finish.text}")
  before = replayed(steps)
  for id, was in before.schedule.forecasts {
    now = after.schedule.forecasts[id]
    expect (now.range, now.is_done) == (was.range, was.is_done)
    expect after.timelines[id].delay_count() == before.timelines[id].delay_count()
  }
}

test "a dated report isn't narrowed by the parcel that the thing shipped in" {
  expect lamp_after(["2026-01-10 box: contains lamp", "2026-05-10 box: shipped"], "done in May")
    == "lamp 2026-05-01 to 2026-05-31 done"
}

test "a bare done adds nothing beside a dated one from the same day, in either order" {
  lines: List<Str> = [
    "2026-01-10 lamp: May",
    "2026-01-10 shade: May",
    "2026-06-01 lamp: done 28 May",
    "2026-06-01 lamp: done",
    "2026-06-01 shade: shipped",
    "2026-06-01 shade: shipped 20 May",
  ]
  expect report_of(lines, "2026-06-15") == """
    As of 2026-06-15

    Deliveries
      lamp   2026-05-28  done
      shade  2026-05-20  done

    History
      lamp: no delays
        2026-01-10  2026-05-01 to 2026-05-31  first date      "May"
        2026-06-01  2026-05-28                done, narrowed  "done 28 May"; "done"
      shade: no delays
        2026-01-10  2026-05-01 to 2026-05-31  first date      "May"
        2026-06-01  2026-05-20                done, narrowed  "shipped"; "shipped 20 May"

    Contradictions
      none

    """
}

test "beside a dated done, a bare one gives the report that TBD would" (
  seed: u64,
  subject: Subject,
  published: Published,
  is_first: Bool,
) {
  // The word that's tried is one that the story doesn't have.
  story = model.file_of(stories.story(seed))
  said = "2026-01-{published} {subject.name}:"
  dated = "{said} done 5 January\n"
  lines = story + if is_first { "{said} WORD\n{dated}" } else { "{dated}{said} WORD\n" }
  expect report_of([lines.replace("WORD", "shipped")]).replace("\"shipped\"", "\"unknown\"")
    == report_of([lines.replace("WORD", "unknown")])
}

test "the report matches the model when a thing is said to be done two days running" (
  seed: u64,
  subject: Subject,
) {
  again = Step { day: 14, subject, act: :done(:today) }
  steps = stories.story(seed) + [Step { ..again, day: 13 }, again]
  expect_as_in_model(steps)
}
