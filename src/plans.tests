import ./helpers { plan_of }

test "a newer promise replaces older ones, and one day's promises stand together" {
  plan = plan_of([
    "2026-01-10 Lamp: March",
    "2026-02-10 lamp: Q2",
    "2026-02-10 the LAMP: 6 weeks after tooling",
  ])
  expect plan.things.map(thing => thing.name) == ["Lamp", "tooling"]
  lamp = plan.things[0]
  expect lamp.dates.map(dated => dated.source.wording) == ["Q2"]
  expect lamp.links.map(link => link.milestone) == [1]
}

test "done with no date means the update's day, for a thing that wasn't done" {
  plan = plan_of(["2026-01-10 lamp: done"])
  expect plan.things[0].dates is [report] and report.range.text() == "2026-01-10"
}

test "a bare done only gives way to a dated one" {
  other = each("January", "shipped", "TBD")
  lines = ["2026-01-10 lamp: done", "2026-01-10 lamp: {other}"]
  plan = plan_of(each([lines[0][..], lines[1][..]], [lines[1][..], lines[0][..]]))
  expect plan.things[0].dates.any(dated => dated.source.wording == "done")
}

test "a promise can be taken back" {
  plan = plan_of(["2026-01-10 lamp: March", "2026-01-10 lamp: after x", "2026-02-10 lamp: TBD"])
  expect plan.things[0].dates.is_empty() and plan.things[0].links.is_empty()
}

test "a parcel's list and its promises don't replace each other" {
  plan = plan_of([
    "2026-01-10 box: contains lamp, shade",
    "2026-01-20 box: June",
    "2026-02-10 box: contains lamp, lamp",
    "2026-02-10 box: contains bulb, lamp",
  ])
  expect plan.things[0].items.map(item => plan.things[item].name) == ["lamp", "bulb"]
  expect plan.things[0].dates.size == 1
}
