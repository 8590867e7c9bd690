# slips

Turns a crowdfunding project's vague delivery promises into date ranges. It tells real delays from
added detail, shows which reward holds up a parcel, and lists promises that contradict each other.
Its outlook says when each thing can really come, and what to chase.
Dates are read by glibc's `strptime` and `timegm`, in a sandbox.

Build it with `stet build`, which needs Linux with glibc and a C compiler. That writes tmp/main,
and the folder tmp/main.foreign that has to stay beside it.

Enter each promise with the day that it was published:

    $ tmp/main add tmp/mine.txt 2026-01-10 lamp March
    lamp: 2026-03-01 to 2026-03-31 (first date)
    $ tmp/main add tmp/mine.txt 2026-03-02 lamp "the second quarter"
    lamp: 2026-04-01 to 2026-06-30 (DELAYED by 91 days)
    $ tmp/main add tmp/mine.txt 2026-04-06 lamp May
    lamp: 2026-05-01 to 2026-05-31 (narrowed)

The file is plain text, like [examples/lamp.txt](examples/lamp.txt), so edit it to mend a mistake.
Ask for a report on any day, or leave out `--on` for today:

    $ tmp/main report examples/lamp.txt --on 2026-06-15
    As of 2026-06-15

    Deliveries
      lamp     2026-08-02 to 2026-08-11  waits for tooling; ships in box
      shade    2026-05-28                done
      box      2026-08-02 to 2026-08-11  held up by lamp
      tooling  2026-06-21 to 2026-06-30

    History
      lamp: 2 delays, 133 days later than first promised
        2026-01-10  2026-03-01 to 2026-03-31  first date          "March"
        2026-03-02  2026-04-01 to 2026-06-30  DELAYED by 91 days  "the second quarter"
        2026-05-11  2026-07-13 to 2026-08-11  DELAYED by 42 days  "six weeks after tooling is finished"; because of tooling
        2026-06-08  2026-08-02 to 2026-08-11  narrowed            follows tooling
      shade: no delays
        2026-01-10  2026-04-01 to 2026-06-30  first date      "Q2"
        2026-04-06  2026-05-01 to 2026-05-31  narrowed        "May"
        2026-06-01  2026-05-28                done, narrowed  "done 28 May"
      box: 1 delay, 42 days later than first promised
        2026-01-10  2026-04-01 to 2026-06-30  first date          "contains lamp, shade"
        2026-04-06  2026-05-01 to 2026-06-30  narrowed            follows shade
        2026-05-11  2026-07-13 to 2026-08-11  DELAYED by 42 days  because of lamp
        2026-06-08  2026-08-02 to 2026-08-11  narrowed            "July"; follows lamp
      tooling: no delays
        2026-05-11  2026-06-01 to 2026-06-30  first date  "June"
        2026-06-08  2026-06-21 to 2026-06-30  narrowed    "late June"

    Contradictions
      box: "July" (said 2026-06-08) means 2026-07-01 to 2026-07-31,
        but its item lamp is expected 2026-08-02 to 2026-08-11

Add `--since` to see only what's new since you last looked:

    $ tmp/main report examples/lamp.txt --on 2026-06-07 --since 2026-05-11
    As of 2026-06-07, since 2026-05-11

    Deliveries
      shade  2026-05-28  done

    History
      shade: no delays
        2026-06-01  2026-05-28  done, narrowed  "done 28 May"

    Contradictions
      none

That leaves out each thing that has the same range on both days, or `no date`, and the same one of the
marks `done`, `shipped in` and `overdue by`, or none. But a thing stays in if it was delayed while it
showed no date, and that has left it with another working range (see below). History has only the
lines after the `--since` day, under headings that still count them all. Contradictions are listed in
full. The `--since` day can't be later than the report's.

A report goes by what was promised, however long ago. The outlook takes the same file and day, and
allows for the time that has gone by:

    $ tmp/main outlook examples/lamp.txt --on 2026-07-10
    As of 2026-07-10, if nothing slips further

    Still to come
      lamp     2026-08-21  LATE by 10 days; held up by tooling
      box      2026-08-21  LATE by 10 days; held up by lamp
      tooling  2026-07-10  LATE by 10 days

    Chase
      tooling: overdue by 10 days; holds up lamp, box

`LATE` means that it can no longer come by the report's deadline, and `AT RISK` that it may not. A
thing with no date says `not before` its soonest day, if that's still ahead. "Chase" has what's late
or undated with nothing else to blame, and whatever holds up the most comes first. The outlook writes
nothing, and adds no delay to any history.

It exits with 1 for an update that it can't accept, and with 2 for a wrong command line or a file
that it can't use. Delays and contradictions aren't errors.

## What you can enter

| Kind | Examples |
|-|-|
| A period | `5 May 2027`, `2027-05-05`, `March`, `Q2`, `the second half of 2027`, `2027` |
| Part of one, or two | `early March`, `mid-2027`, `end of Q1`, `March to April`, `June or May` |
| One end | `by June`, `before June`, `not before June`, `after May` |
| From the update's day | `in 4-6 weeks`, `within two months` |
| From a milestone | `six weeks after tooling is finished`, `within a month of tooling`, `after tooling ships` |
| What has happened | `done`, `done 28 May`, `shipped in May` |
| No date any more | `TBD`, `unknown` |
| A parcel | `contains lamp, shade and bulb`, `contains nothing` |

Two things are easy to get wrong:

- **A period that has ended needs its year.** Said in April, `March` and `not before March` both mean
  next year's. Write `not before March 2026` for the one that has just gone.
- **Any other wording after `after` names a milestone.** Unless it's a date or a length of time in one
  of the forms above, it's usually taken as a name, less one ending such as `is finished`, `has been
  completed` or `ships`. So `after tooling wraps up` waits for a new thing called "tooling wraps up".
  `after Friday 5 June 2026` and `after about six weeks` name milestones too, so the delay that they
  announce is missed. Check what `add` says it waits for.

No name can have a comma or the word "and", so write `salt & pepper`. A parcel whose only promise is
`TBD` has no date, whatever its items show, until its next promise.

A report of being done goes by what the thing showed on the day before:

- **If it had shipped in a parcel,** a bare `done` or `delivered` means the range that the parcel was
  done on, at any depth. Of several, it takes the one that ends first, and then starts first. A date is
  taken as it's written, so `done 14 May` still contradicts a box that shipped on 10 May, and reopens it.
- **If it was done,** a bare `done` keeps its range, and a date means just the days that it shares with
  that range. After `done in May`, said on 15 May, `done mid May` is 11 to 15 May. A date that shares no
  day corrects the range.

Beside a `done` with a date, a bare one from the same day adds nothing.

## What the history says

| Word | The new range, against the last one |
|-|-|
| narrowed | lies inside it, which is only added detail |
| DELAYED | starts after it ends |
| SLIPPED | ends later, but some of the old days are still possible. This counts as a delay too |
| earlier | starts sooner and ends sooner |
| widened | starts sooner, with the same deadline |

A delay is measured from the old deadline to the new one. It's "because of" the items and milestones
that take the thing past the old deadline, even if they slipped on an earlier day. `add` names them too.

A thing can have a date of its own, such as "June", or "six weeks after tooling" once tooling has a
date, and still show no date because an item or a milestone has none. Unless it's part of a circle,
its history then goes by its *working range*. That's the range it would have if each undated item or
milestone counted with the last range that it showed while the thing was waiting for it, with no break
since, or not at all if there's none. A working range is never printed, but its delays are, and the
heading counts them:

    box: 1 delay, 91 days later than first promised
      2026-01-10  no date                   undated             "contains lamp, shade"; "March"
      2026-03-02  no date                   DELAYED by 91 days  "June"
      2026-04-01  2026-06-01 to 2026-06-30  unchanged           follows shade

When a new list leaves a parcel with no date, the items that it drops go on counting in its working
range, as they did on the day before. Their later moves don't count, and they never cause a delay. They
stop counting from the day that the parcel shows a date or is given a new promise, even a repeated one.

## Limits

**Delays that can be missed**
- An undated thing with no date of its own, such as a `TBD` parcel, has no working range. It keeps its
  last range for comparing, so a delay to it only shows once it has a range again.
- A parcel doesn't look inside an undated bundle. A reward can slip in there with no delay or
  contradiction for the parcel, or be "shipped in" it before its own date. List the rewards directly.
- "June or later" is still a range, so any later date narrows it and is no delay. A parcel with such an
  item, as with a bare `after tooling`, has no deadline to miss. Nothing without one is overdue, and
  only an undated thing is then chased.
- `--since` leaves out a thing that's `TBD` on both days, even if it was delayed in between.

**Delays that can be made up**
- `not before May` has no deadline, so it's a slip even after "Q2".
- A month with no year ignores the year that was promised. After "Q2 2027", "May" said in March 2026 is
  "earlier", and mending that is a delay.

**Parcels**
- A parcel isn't done until you say so. It becomes overdue even if all of its items have arrived.
- A report that a parcel is done isn't believed while an item can only be later. So a narrower report
  can reopen a parcel and delay it, and so can `done` for an undated bundle that holds a later reward.
  The other way round, `TBD` for the late item has the report believed, and the item "shipped in".
- The report can say that a parcel is "held up by" a reward that has shipped in another parcel, or that
  a thing "waits for" one. The outlook doesn't.
- A name that's slightly off, as with a curly apostrophe, is another thing, and its dates don't reach the
  parcel. A `# comment` after a list becomes part of the last name.

**Wording**
- `done`, `complete`, `shipped` and `delivered` are always about the past. Said in April, `delivered in
  May` means last May. Write just `May`.
- The order around `or` can matter. On 15 April, `March or April` is two months and `April or March` is
  twelve, and `Q4 or 2027` is just 2027. Write both years.
- `add` takes an update with a future date without a word, and today's report leaves it out.

**Milestones**
- A contradiction can go unlisted while a milestone has no date.
- A new date replaces a promise to follow a milestone. If that milestone then slips past the date, the
  report lists a contradiction, but the outlook has no note of it.

## What's proved

These gaps apply throughout, and are only tested:
- Reading the file, and wording the answer. Apart from saving, the proofs cover the steps in between.
- That a file is only refused for a good reason. Most of the proofs are about runs that succeed.
- Which promises still stand, beyond what "Promises" says. The other rules take those as given.
- Finding the *circles*, which are things that wait for each other, and what to mark as "shipped in".

A thing's *last range* is the latest one that it had, shown or working, which may not be the last one
that was promised. A working range can move earlier with no line, and a date inside the range that was
last printed can then be called a delay.

**Promises**
- Every update is applied once, in the order of their days, and changes no other thing's promises.
- A date that's entered becomes one of its thing's dates, and a milestone one of its milestones. That
  one day's promises all stand together and replace older ones, even if they're `TBD`, is only tested.
- A listed item stays in its parcel until a list from another day. That the new list drops the old
  items is only tested.
- A `done` with no date keeps the range that the thing showed as done on the day before. For a reward
  that had shipped, it means a range that ends no later than any done parcel that it was in, at any
  depth. Otherwise it means the update's day. Beside a dated `done` from the same day, it gives way.
  That the range is exactly its soonest parcel's, and that the parcel stays done, are only tested.
- A dated `done` that shares days with the range that the thing showed as done means just those days.
  That saying `done` again, with a date or without, delays nothing is only tested.

**Narrowing**
- A range that lies inside the last one is never counted as a delay.
- If a thing is given a date inside its last range, its new range lies inside too, shown or working.
  The same goes for a promise that follows a milestone, if the thing has no written date.
- The only exceptions go past the old deadline: an item, a milestone, or another date that contradicts
  the first. What an unfinished thing was already waiting for is no exception, unless it has moved.
- Narrowing a milestone never takes a promise such as "six weeks after" it outside its old range. That
  it delays nothing further down a chain is only tested.

**Delays**
- On each day with updates, a thing gains one delay exactly if its range, shown or working, has a later
  deadline than its last range. Its history loses no line. Which other days get a line is only tested.
- Outside a circle, a thing with a date of its own always has a range to compare: the one that it shows,
  or else a working range.
- A delay is blamed on exactly those items and milestones that go past the old deadline, on whatever
  day they moved. One that didn't move that day is let off in two cases:
  - The promise to follow it is from that day.
  - The thing was done and still is, and the item or milestone could have been ready by the old deadline.
- The order of those names, and the causes of any other change, are only tested.

**Ranges**
- If a thing that isn't done shows a range, that's exactly the slowest of its dates, its milestones and
  its items, at both ends. So is a working range, where any dropped items count too.
- In a working range, an item or a milestone counts with the last range that it showed while the thing
  was waiting for it, with no break since, and with no other. That a date which it lost before then
  changes nothing else in the history is only tested.
- Dropped items never count past a parcel's last deadline, nor on a day when it shows a date or is given
  a promise. That they count until then, with exactly their ranges from the day before, is only tested.
- A parcel shows no date while `TBD` is all that stands of its promises.
- Several dates from one day give the days that they share, leaving out any date that ends before
  another starts.
- A length of time never leads to a sooner range, and months after a whole month are a whole month.
  The exact days that it leads to otherwise are only tested.
- A parcel that isn't done is never expected before any of its items, at either end of its range. It
  has no date while an item has none, unless the parcel has a promise of its own and that item has
  nothing promised yet.
- A parcel only counts as done if it was reported done, and each of its own items that shows a date
  could have been ready by then. That such a report is believed is only tested.
- Outside a circle, a thing with a date of its own never loses it to a milestone or an item that has
  nothing promised yet. Nor does such an item undate a parcel that follows dated milestones.
- The item that's picked as a parcel's slowest isn't marked `done`, and no other unfinished one has a
  later deadline. It may be one that has shipped in another parcel. Which items are compared, and
  whether the slowest is said to hold the parcel up, are only tested.

**Contradictions**
- Two statements are only called a contradiction if their ranges share no day.
- One is always found if a thing's date ends before another of its dates starts, or before an item or a
  milestone that shows a date allows. That holds in a circle too. The other kinds are only tested.

**What's new**
- A thing that `--since` leaves out was listed on that day, has the same range as then, and is done on
  both days or on neither. If it has been delayed since, its working range is the same on both days
  too, or it has one on neither.
- Which things are left out follows the rule above exactly. Working out the marks and the working
  ranges for that rule, and matching each thing between the two days, are only tested.
- The things that remain come once each, in the full report's order, and keep every history line from
  after the `--since` day. Without `--since`, nothing is left out.
- It's only tested that the older lines are all cut, that each printed line is one of the full
  report's, and that a deadline which is later than on the `--since` day shows as a delay.

**The outlook**
- A thing has a range exactly if the report gives it one, and neither end is sooner than the report's.
  What's done or shipped keeps the report's range.
- Nothing that's still to come is expected before the outlook's day, even if it has no date.
- The range of a thing that's still to come is exactly the slowest of that day, its dates, and its items
  and milestones with their outlook ranges. So a parcel is never expected before an item that has a
  range.
- The exact `not before` days, LATE and AT RISK, what holds a thing up, what to chase and refusing the
  year 10000 are only tested.

**Past days**
- Updates that were published after a day never change its report, with `--since` or without, or its
  outlook. Nor do they make either fail. Passing over a later line that can't be read is only tested.

**Saving**
- `add` keeps each line that the file had, and adds a single one at the end, unless the file has that
  line already. A stray CR at the very end becomes part of a line ending. That the new line says what
  was entered is only tested.
- Nothing else writes to a file, and `add` doesn't answer until the promise has been saved.

## What's only tested

Nothing is proved about the C code, though what it returns is checked for range on every call.
Reading promises is tested, with dates that don't exist, years that are left out, oddly written names,
lists with commas and "and", and endings or lengths of time where a milestone goes. So is saving,
against crashes, power cuts and runs at the same time. All three sections of the report, including
what's overdue and what `--since` leaves out, and both sections of the outlook are compared with a
plain model on generated updates.

A report on 100,000 updates to 200 rewards takes about three seconds. The time grows with the number
of things times the number of days that have updates, and with the square of the number of updates
that one thing has on one day. `--since` goes through the days up to its own a second time, so it can
take up to twice as long. An outlook takes about as long as a report, and then as long as it takes to
name all that each thing to chase holds up.
