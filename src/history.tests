import ./helpers { day }

fn history_of(lines: [Str], on: Str = "2030-01-01") -> History {
  replay(Known.on(day(on), updates.read_all(lines.join("\n"))))
}

fn changes_of(lines: [Str]) -> List<Change?> {
  history_of(lines).entries[0].map(entry => entry.change())
}

test "added detail is told from a delay" {
  expect changes_of([
    "2026-01-10 lamp: March",
    "2026-02-10 lamp: Q2",
    "2026-03-10 lamp: April",
    "2026-04-10 lamp: April",
    "2026-04-20 lamp: June",
  ]) == [none, :delayed, :narrowed, :unchanged, :delayed]
}

test "a spell with no date doesn't hide a delay" {
  expect changes_of([
    "2026-01-10 lamp: March",
    "2026-02-10 lamp: TBD",
    "2026-02-20 lamp: 6 weeks after tooling",
    "2026-03-10 tooling: May",
  ]) == [none, none, none, :delayed]
}

test "a milestone's change reaches the parcel, which blames only the late item" {
  history = history_of([
    "2026-01-10 box: contains lamp, shade",
    "2026-01-10 lamp: 1 month after tooling",
    "2026-01-10 shade: Q1",
    "2026-01-10 tooling: Q2",
    "2026-02-10 tooling: May",
    "2026-03-10 tooling: July",
    "2026-03-10 shade: April",
  ])
  expect history.entries[0].map(entry => (entry.change(), entry.causes))
    == [(none, []), (:narrowed, [1]), (:delayed, [1])]
}

test "updates count by when they were published, and not by when they were entered" {
  lines = ["2026-02-10 lamp: May", "2026-01-10 lamp: Q2"]
  expect changes_of(lines) == [none, :narrowed]
  expect history_of(lines, on: "2026-02-10").entries[0].size == 2
  expect history_of(lines, on: "2026-02-09").entries[0].size == 1
  expect history_of(lines, on: "2026-01-09").things.is_empty()
}
