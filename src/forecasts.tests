import ./helpers { plan_of }

fn schedule_of(lines: [Str]) -> Schedule { schedule(plan_of(lines).things) }

// Returns the first thing's range.
fn expected(lines: [Str]) -> Text? { schedule_of(lines).forecasts[0].range?.text() }

fn slowest_of(promises: [Str]) -> List<Id> {
  schedule_of(["box: contains a, b"] + promises).slowest_items([1, 2])
}

test "a promise follows a chain of milestones" {
  expect expected(["lamp: 6 weeks after tooling", "tooling: a month after cad", "cad: April"])
    == "2026-06-12 to 2026-07-12"
  expect expected(["lamp: 6 weeks after tooling"]) is none
  expect expected(["lamp: 1 day after a", "lamp: 2 days after b", "a: 5 May", "b: 1 May"])
    == "2026-05-06"
  expect expected(["lamp: 1 day after tooling", "tooling: 9999"]) fails TooLate { name: "lamp" }
}

test "a promise follows the milestone that finishes" {
  expect expected(["lamp: six weeks after tooling finishes", "tooling: March"])
    == "2026-04-12 to 2026-05-12"
}

test "one day's promises narrow each other, and the slowest is believed if they clash" {
  expect expected(["lamp: Q2", "lamp: May"]) == "2026-05-01 to 2026-05-31"
  expect expected(["lamp: June", "lamp: March"]) == "2026-06-01 to 2026-06-30"
}

test "a parcel waits for its slowest item, whatever was promised for it" {
  expect expected(["box: contains a, b", "a: Q2", "b: May", "box: March"])
    == "2026-05-01 to 2026-06-30"
  expect expected(["box: contains a", "a: May", "box: July"]) == "2026-07-01 to 2026-07-31"
  expect expected(["box: contains a, b", "a: May", "b: TBD", "box: July"]) is none
  expect expected(["crate: contains box", "box: contains a", "a: 1 May"]) == "2026-05-01"
}

test "a parcel has no date if TBD is its only promise, whatever its items show" {
  box = ["box: contains a, b", "a: Q2", "b: May", "box: TBD"]
  expect expected(box) is none
  expect expected(box + ["box: unknown"]) is none
  expect expected(box + ["box: March"]) == "2026-05-01 to 2026-06-30"
}

test "a parcel waits for items that are joined by the word and" {
  expect expected(["box: contains lamp and shade", "box: March", "lamp: July"])
    == "2026-07-01 to 2026-07-31"
}

test "a parcel waits for an item whose name ends with a full stop" {
  expect expected(["box: contains shade, Lamp Jr.", "box: March", "Lamp Jr.: July"])
    == "2026-07-01 to 2026-07-31"
}

test "an item with nothing promised leaves a parcel what its own promises give it" {
  box = ["box: contains a, b", "a: May"]
  expect expected(box + ["box: July"]) == "2026-07-01 to 2026-07-31"
  expect expected(box + ["box: March"]) == "2026-05-01 to 2026-05-31"
  expect expected(box + ["box: after c", "c: June"]) == "2026-06-01 or later"
  expect expected(box) is none
  expect expected(box + [each("box: TBD", "box: after c")]) is none
  expect expected(box + ["box: July", each("b: after c", "b: contains c", "b: after b")]) is none
}

test "a milestone with nothing promised leaves only a date of the thing's own" {
  lamp = ["lamp: June", each("lamp: after a", "lamp: 6 weeks after a")]
  expect expected(lamp) == "2026-06-01 to 2026-06-30"
  expect expected(lamp + [each("a: TBD", "a: after b", "a: contains b")]) is none
  expect expected(["lamp: after a", "lamp: 6 weeks after b", "b: May"])
    == "2026-06-12 to 2026-07-12"
  expect expected([each("lamp: after a", "lamp: 1 day after a"), "lamp: after b", "b: May"]) is none
}

test "a bare \"after\" has no deadline unless a date or a length of time stands beside it" {
  lamp = ["lamp: after a", "a: March"]
  expect expected(lamp + [each("lamp: February", "lamp: done")]) == "2026-03-01 to 2026-03-31"
  expect expected(lamp + ["lamp: 1 day after a"]) == "2026-03-02 to 2026-04-01"
  expect expected(lamp + [each("lamp: TBD", "lamp: after b", "lamp: contains b"), "b: February"])
    == "2026-03-01 or later"
  expect expected(["lamp: May", "lamp: after a", "a: not before March"]) == "2026-05-01 or later"
}

test "a parcel is only done if its items could have been ready" {
  expect schedule_of(["box: contains a, b", "a: Q1", "box: done"]).forecasts[0].is_done
  early = schedule_of(["box: contains a", "a: 1 May", "box: done"]).forecasts[0]
  expect not early.is_done and early.range?.text() == "2026-05-01"
}

test "a date beside a report of being done narrows it, unless it can only be later" {
  narrowed = schedule_of(["a: done in January", "a: 7 January 2026"]).forecasts[0]
  expect narrowed.is_done and narrowed.range?.text() == "2026-01-07"
  expect not schedule_of(["a: done in January", "a: 11 January"]).forecasts[0].is_done
}

test "things in a circle have no date, and nor has what waits for them" {
  found = schedule_of(["c: after b", "a: after b", "b: contains a", "b: May", "d: after d"])
  expect found.circles == [[1, 2], [3]]
  expect found.forecasts.all(forecast => forecast.range is none)
}

test "the slowest item has the latest deadline, and then the latest start" {
  expect slowest_of(["a: Q2", "b: May"]) == [1]
  expect slowest_of(["a: Q2", "b: June"]) == [2]
  expect slowest_of(["a: June", "b: June"]) == [1, 2]
  expect slowest_of(["a: 2030", each("b: not before May", "b: TBD")]) == [2]
  expect slowest_of(["a: done", "b: 2025"]) == [2]
  expect slowest_of(["a: done", "b: done"]).is_empty()
}
