// Proves that a promise which lies inside a thing's last range gives a range inside it. The history
// never counts such a range as a delay.

part of forecasts

// Whether the thing has a promise inside `last`, and nothing beside it that really asks for more
// time. Anything else may stand there, such as a vaguer date, TBD, a bare "after", or a milestone
// or an item that has no date.
pub spec fn narrows(thing: Thing, ready: [Range?], last: Range) -> Bool {
  has_promise_inside = if thing.dates.size > 0 {
    any dated in thing.dates { holds_inside(dated.range, thing.dates, last) }
  } else {
    any link in thing.links {
      linked_range(thing, link, range_in(ready, link.milestone)) is some(range)
        and range.is_within(last)
    }
  }

  has_promise_inside
    and (every link in thing.links {
      not ranges.goes_past(linked_range(thing, link, range_in(ready, link.milestone)), last)
    })
    and every item in thing.items { not ranges.goes_past(range_in(ready, item), last) }
}

// Another date only counts against this one if it both contradicts it and goes past the deadline.
pub spec fn holds_inside(date: Range, all: [Dated], last: Range) -> Bool {
  date.is_within(last) and every other in all {
    not (date.ends_before(other.range.first) and ranges.goes_past(other.range, last))
  }
}

pub proof fn shown_range_narrows(things: [Thing], id: Id, last: Range) {
  require id < things.size

  claim if schedule(things) returns found and found.forecasts[id].range is some(now) {
    if narrows(things[id], found.ranges(), last) { now.is_within(last) }
  }

  if schedule(things) returns found { stays_inside(things[id], found.ranges(), last) }
}

// What a thing already waited for never stands in the way of a date inside the range that it had.
pub proof fn old_waits_allow_it(before: Thing, thing: Thing, ready: [Range?], last: Range) {
  require is_slowest_of(last, parts(before, ready))
  require every link in thing.links {
    any was in before.links { was.milestone == link.milestone and was.lag == link.lag }
  }

  require every item in thing.items { before.items.has(item) }
  require thing.dates.size > 0, every dated in thing.dates { dated.range.is_within(last) }

  claim narrows(thing, ready, last)
}

pub proof fn stays_inside(thing: Thing, ready: [Range?], last: Range) {
  claim if narrows(thing, ready, last) and promised_range(thing.dates) is some(promised) {
    promised.is_within(last)
  }

  claim every now: Range? {
    if narrows(thing, ready, last) and is_slowest_of(now, parts(thing, ready)) {
      now is some(range) and range.is_within(last)
    }
  }

  // The same goes with one more part, such as the items that a parcel has dropped.
  claim every now: Range? {
    every more: Range? {
      if narrows(thing, ready, last)
          and not ranges.goes_past(more, last)
          and is_slowest_of(now, parts(thing, ready) + [more]) {
        now is some(range) and range.is_within(last)
      }
    }
  }

  prove every inner: Range {
    inner.is_within(last) == (inner.first >= last.first and not inner.ends_later_than(last))
  } by {
    ranges.ends_lie_within(inner, last)
  }
}
