fn days(first: Day, last: Day?) -> Range { Range { first, last } }

test "comparing two ranges tells each kind of change" {
  before = days(10, 20)
  expect compare(before, days(10, 20)) == :unchanged
  expect compare(before, each(days(10, 19), days(11, 20), days(20, 20))) == :narrowed
  expect compare(before, each(days(1, 5), days(9, 19))) == :earlier
  expect compare(before, days(9, 20)) == :widened
  expect compare(before, each(days(20, 21), days(5, 25), days(10, none))) == :slipped
  expect compare(before, each(days(21, 21), days(21, none))) == :delayed
}

test "with no deadline there's nothing to miss" {
  expect compare(days(10, none), each(days(500, 600), days(11, none))) == :narrowed
  expect compare(days(10, none), days(9, none)) == :widened
}

test "the slower of two takes the later of each end" {
  expect slower(days(1, 30), days(10, 20)) == days(10, 30)
  expect slower(days(1, none), days(10, 20)) == days(10, none)
}

test "ranges that share one day overlap" {
  expect overlap(days(1, 10), days(10, none)) == days(10, 10)
  expect overlap(days(1, 10), days(11, 20)) is none
}

expect days(0, 0).text() == "1970-01-01"
expect days(0, 30).text() == "1970-01-01 to 1970-01-31"
expect days(0, none).text() == "1970-01-01 or later"
