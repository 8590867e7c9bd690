import ./helpers { plan_of }

// Returns the clashes of the first thing.
fn clashes_of(lines: [Str]) -> List<Text> {
  things = plan_of(lines).things
  find(0, things[0], forecasts.schedule(things))
    .map(clash => "{name_of(clash.sooner, things)} < {name_of(clash.later, things)}")
}

fn name_of(side: Side, things: [Thing]) -> Text {
  match side.basis {
    :promise(source) | :former_link(source, _) => source.wording
    :item(id) => things[id].name
  }
}

test "one day's promises clash if they share no day" {
  expect clashes_of(["10 a: June", "10 a: March"]) == ["March < June"]
  expect clashes_of(["10 a: March", "10 a: 31 March"]).is_empty()
  expect clashes_of(["10 a: March", "11 a: June"]).is_empty()
}

test "a date can be too soon or too late for a link" {
  expect clashes_of(["10 a: May", "10 a: after b", "10 b: June"]) == ["May < after b"]
  expect clashes_of(["10 a: May", "10 a: 1 day after b", "10 b: March"]) == ["1 day after b < May"]
}

test "waiting for two milestones is no contradiction" {
  lines = ["10 a: 1 day after b", "10 a: 1 day after c", "10 a: May", "10 b: March"]
  expect clashes_of(lines + [each("10 c: May", "10 c: TBD")]).is_empty()
}

test "a bare \"after\" sets no deadline that a date or an item could miss" {
  lines = ["10 a: May", "10 a: after b", "10 b: March"]
  expect clashes_of(lines + [each("10 a: contains c", "10 a: 1 day after b"), "10 c: May"])
    .is_empty()
}

test "a bare \"after\" may still be the slowest, though its milestone is soon" {
  lines = ["10 a: May", "10 a: 1 day after b", "10 a: after c", "10 b: March", "10 c: February"]
  expect clashes_of(lines).is_empty()
}

test "being done later than a milestone implied is no contradiction" {
  expect clashes_of(["10 a: done", "10 a: 1 day after b", "10 b: done in December"]).is_empty()
}

test "a milestone with nothing promised may still be the slowest" {
  expect clashes_of(["10 a: 1 day after b", "10 a: 1 day after c", "10 a: May", "10 b: March"])
    .is_empty()
}

test "a parcel can't be promised before an item" {
  lines = ["10 box: contains a, b", "10 a: June", "10 b: March"]
  expect clashes_of(lines + ["11 box: May"]) == ["May < a"]
  expect clashes_of(lines + ["11 box: 1 day after b"]) == ["1 day after b < a"]
  expect clashes_of(lines + ["11 box: done"]) == ["done < a", "done < b"]
  expect clashes_of(lines + [each("11 box: Q2", "11 box: July")]).is_empty()
}

test "a new date can't come before a milestone that the thing was said to follow" {
  lines = ["10 a: 6 weeks after b", "10 b: June"]
  expect clashes_of(lines + ["11 a: April", "12 a: May"]) == ["May < 6 weeks after b"]
  expect clashes_of(lines + ["11 a: 1 June"]).is_empty()
  expect clashes_of(lines + ["11 a: May", each("12 a: done", "12 a: 1 day after c")]).is_empty()
}

test "what was done can't be promised again" {
  expect clashes_of(["10 a: done", "11 a: May"]) == ["done < May"]
  expect clashes_of(["10 a: done", "11 a: May", "12 a: done"]).is_empty()
}
