import time
import ./plans { Plan }
import ./ranges { Day }
import ./updates

pub fn day(text: Str) -> Day {
  (time.Date.parse(text) else panic("not a date")).day_number()
}

// The lines have to be oldest first. A "done" with no date is taken as said for the first time.
pub fn plan_of(lines: [Str]) -> Plan {
  var plan = Plan.new()
  for update in updates.read_all(lines.join("\n")) { _ = plan.apply(update, done_on: []) }
  plan
}
