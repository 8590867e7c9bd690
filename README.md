# slips

Turns a crowdfunding project's vague delivery promises into date ranges. It tells real delays from
added detail, shows which reward holds up a parcel, and lists promises that contradict each other.
Its outlook says when each thing can really come, and what to chase.
Dates are read by glibc's `strptime` and `timegm`, in a sandbox.

Build it with `stet build`, which needs Linux with glibc and a C compiler. That writes tmp/main,
and the folder tmp/main.foreign that has to stay beside it.

Enter each promise with the day that it was published:

    $ tmp/main add tmp/mine.txt 2026-01-10 lamp March
    lamp: 2026-03-01 to 2026-03-31 (first date)
    $ tmp/main add tmp/mine.txt 2026-03-02 lamp "the second quarter"
    lamp: 2026-04-01 to 2026-06-30 (DELAYED by 91 days)
    $ tmp/main add tmp/mine.txt 2026-04-06 lamp May
    lamp: 2026-05-01 to 2026-05-31 (narrowed)

The file is plain text, like [examples/lamp.txt](examples/lamp.txt), so edit it to mend a mistake.
Ask for a report on any day, or leave out `--on` for today:

    $ tmp/main report examples/lamp.txt --on 2026-06-15
    As of 2026-06-15

    Deliveries
      lamp     2026-08-02 to 2026-08-11  waits for tooling; ships in box
      shade    2026-05-28                done
      box      2026-08-02 to 2026-08-11  held up by lamp
      tooling  2026-06-21 to 2026-06-30

    History
      lamp: 2 delays, 133 days later than first promised
        2026-01-10  2026-03-01 to 2026-03-31  first date          "March"
        2026-03-02  2026-04-01 to 2026-06-30  DELAYED by 91 days  "the second quarter"
        2026-05-11  2026-07-13 to 2026-08-11  DELAYED by 42 days  "six weeks after tooling is finished"; because of tooling
        2026-06-08  2026-08-02 to 2026-08-11  narrowed            follows tooling
      shade: no delays
        2026-01-10  2026-04-01 to 2026-06-30  first date      "Q2"
        2026-04-06  2026-05-01 to 2026-05-31  narrowed        "May"
        2026-06-01  2026-05-28                done, narrowed  "done 28 May"
      box: 1 delay, 42 days later than first promised
        2026-01-10  2026-04-01 to 2026-06-30  first date          "contains lamp, shade"
        2026-04-06  2026-05-01 to 2026-06-30  narrowed            follows shade
        2026-05-11  2026-07-13 to 2026-08-11  DELAYED by 42 days  because of lamp
        2026-06-08  2026-08-02 to 2026-08-11  narrowed            "July"; follows lamp
      tooling: no delays
        2026-05-11  2026-06-01 to 2026-06-30  first date  "June"
        2026-06-08  2026-06-21 to 2026-06-30  narrowed    "late June"

    Contradictions
      box: "July" (said 2026-06-08) means 2026-07-01 to 2026-07-31,
        but its item lamp is expected 2026-08-02 to 2026-08-11

Add `--since` to see only what's new since you last looked:

    $ tmp/main report examples/lamp.txt --on 2026-06-07 --since 2026-05-11
    As of 2026-06-07, since 2026-05-11

    Deliveries
      shade  2026-05-28  done

    History
      shade: no delays
        2026-06-01  2026-05-28  done, narrowed  "done 28 May"

    Contradictions
      none

That leaves out each thing that has the same range on both days, or `no date`, and the same one of the
marks `done`, `shipped in` and `overdue by`, or none. But a thing stays in if it was delayed while it
showed no date, and that has left it with another working range (see below). History has only the
lines after the `--since` day, under headings that still count them all. Contradictions are listed in
full. The `--since` day can't be later than the report's.

A report goes by what was promised, however long ago. The outlook takes the same file and day, and
allows for the time that has gone by:

    $ tmp/main outlook examples/lamp.txt --on 2026-07-10
    As of 2026-07-10, if nothing slips further

    Still to come
      lamp     2026-08-21  LATE by 10 days; held up by tooling
      box      2026-08-21  LATE by 10 days; held up by lamp
      tooling  2026-07-10  LATE by 10 days

    Chase
      tooling: overdue by 10 days; holds up lamp, box

`LATE` means that it can no longer come by the report's deadline, and `AT RISK` that it may not. A
thing with no date says `not before` its soonest day, if that's still ahead. "Chase" has what's late
or undated with nothing else to blame, and whatever holds up the most comes first. The outlook writes
nothing, and adds no delay to any history.

It exits with 1 for an update that it can't accept, and with 2 for a wrong command line or a file
that it can't use. Delays and contradictions aren't errors.

## What you can enter

| Kind | Examples |
|-|-|
| A period | `5 May 2027`, `2027-05-05`, `March`, `Q2`, `the second half of 2027`, `2027` |
| Part of one, or two | `early March`, `mid-2027`, `end of Q1`, `March to April`, `June or May` |
| One end | `by June`, `before June`, `not before June`, `after May` |
| From the update's day | `in 4-6 weeks`, `within two months` |
| From a milestone | `six weeks after tooling is finished`, `within a month of tooling`, `after tooling ships` |
| What has happened | `done`, `done 28 May`, `shipped in May` |
| No date any more | `TBD`, `unknown` |
| A parcel | `contains lamp, shade and bulb`, `contains nothing` |

Two things are easy to get wrong:

- **A period that has ended needs its year.** Said in April, `March` and `not before March` both mean
  next year's. Write `not before March 2026` for the one that has just gone.
- **Any other wording after `after` names a milestone.** Unless it's a date or a length of time, it's
  taken as a name, less one ending such as `is finished`, `has been completed` or `ships`. So `after
  tooling wraps up` waits for a new thing called "tooling wraps up". Check what `add` says it waits for.

No name can have a comma or the word "and", so write `salt & pepper`. Saying `done` again on a later
day keeps the date that the thing was done on, and `done 10 June` corrects it. Beside a `done`
with a date, a bare one from the same day adds nothing.

## What the history says

| Word | The new range, against the last one |
|-|-|
| narrowed | lies inside it, which is only added detail |
| DELAYED | starts after it ends |
| SLIPPED | ends later, but some of the old days are still possible. This counts as a delay too |
| earlier | starts sooner and ends sooner |
| widened | starts sooner, with the same deadline |

A delay is measured from the old deadline to the new one. It's "because of" the items and milestones
that take the thing past the old deadline, even if they slipped on an earlier day. `add` names them too.

A thing can have a date of its own, such as "June", or "six weeks after tooling" once tooling has a
date, and still show no date because an item or a milestone has none. Unless it's part of a circle,
its history then goes by its *working range*. That's the range it would have if each undated item or
milestone counted with the last range that it showed, or not at all if it never showed one. A working
range is never printed, but its delays are, and the heading counts them:

    box: 1 delay, 91 days later than first promised
      2026-01-10  no date                   undated             "contains lamp, shade"; "March"
      2026-03-02  no date                   DELAYED by 91 days  "June"
      2026-04-01  2026-06-01 to 2026-06-30  unchanged           follows shade

There are two limits:

- An undated thing with no date of its own has no working range. It keeps its last range for
  comparing, so a delay to it only shows once it has a range again.
- "June or later" is still a range, so "July or later" narrows it and is no delay, even where the
  open end comes from an item.

## What's proved

These gaps apply throughout, and are only tested:
- Reading the file, and wording the answer. Apart from saving, the proofs cover the steps in between.
- That a file is only refused for a good reason. Most of the proofs are about runs that succeed.
- Which promises still stand, beyond what "Promises" says. The other rules take those as given.
- Finding the *circles*, which are things that wait for each other, and what has shipped in a parcel.

A thing's *last range* is the latest one that it had, shown or working, which may not be the last one
that was promised. `TBD` can leave a parcel with its items' range, and a date inside its old promise
can then be called a delay.

**Promises**
- Every update is applied once, in the order of their days, and changes no other thing's promises.
- A date that's entered becomes one of its thing's dates, and a milestone one of its milestones. That
  one day's promises all stand together and replace older ones, and what `TBD` does, are only tested.
- A listed item stays in its parcel until a list from another day. That the new list drops the old
  items is only tested.
- A `done` with no date keeps the range that the thing showed as done on the day before. If there was
  none, it means the update's day. Beside a dated `done` from the same day, it gives way. That saying
  `done` again moves nothing is only tested.

**Narrowing**
- A range that lies inside the last one is never counted as a delay.
- If a thing is given a date inside its last range, its new range lies inside too, shown or working.
  The same goes for a promise that follows a milestone, if the thing has no written date.
- The only exceptions go past the old deadline: an item, a milestone, or another date that contradicts
  the first. What an unfinished thing was already waiting for is no exception, unless it has moved.
- Narrowing a milestone never takes a promise such as "six weeks after" it outside its old range. That
  it delays nothing further down a chain is only tested.

**Delays**
- On each day with updates, a thing gains one delay exactly if its range, shown or working, has a later
  deadline than its last range. Its history loses no line. Which other days get a line is only tested.
- Outside a circle, a thing with a date of its own always has a range to compare: the one that it shows,
  or else a working range.
- A delay is blamed on exactly those items and milestones that go past the old deadline, on whatever
  day they moved. One that didn't move that day is let off in two cases:
  - The promise to follow it is from that day.
  - The thing was done and still is, and the item or milestone could have been ready by the old deadline.
- The order of those names, and the causes of any other change, are only tested.

**Ranges**
- If a thing that isn't done shows a range, that's exactly the slowest of its dates, its milestones and
  its items, at both ends. So is a working range, going by the ranges that those last showed.
- Several dates from one day give the days that they share, leaving out any date that ends before
  another starts.
- A length of time never leads to a sooner range, and months after a whole month are a whole month.
  The exact days that it leads to otherwise are only tested.
- A parcel that isn't done is never expected before any of its items, at either end of its range. It
  has no date while an item has none, unless the parcel has a promise of its own and that item has
  nothing promised yet.
- A parcel only counts as done if it was reported done, and each of its own items that shows a date
  could have been ready by then. That such a report is believed is only tested.
- Outside a circle, a thing with a date of its own never loses it to a milestone or an item that has
  nothing promised yet. Nor does such an item undate a parcel that follows dated milestones.
- The item that's picked as a parcel's slowest isn't marked `done`, and no other unfinished one has a
  later deadline. It may be one that has shipped in another parcel. Which items are compared, and
  whether the slowest is said to hold the parcel up, are only tested.

**Contradictions**
- Two statements are only called a contradiction if their ranges share no day.
- One is always found if a thing's date ends before another of its dates starts, or before an item or a
  milestone that shows a date allows. That holds in a circle too. The other kinds are only tested.

**What's new**
- A thing that `--since` leaves out was listed on that day, has the same range as then, and is done on
  both days or on neither. If it has been delayed since, its working range is the same on both days
  too, or it has one on neither.
- Which things are left out follows the rule above exactly. Working out the marks and the working
  ranges for that rule, and matching each thing between the two days, are only tested.
- The things that remain come once each, in the full report's order, and keep every history line from
  after the `--since` day. Without `--since`, nothing is left out.
- It's only tested that the older lines are all cut, that each printed line is one of the full
  report's, and that a deadline which is later than on the `--since` day shows as a delay.

**The outlook**
- A thing has a range exactly if the report gives it one, and neither end is sooner than the report's.
  What's done or shipped keeps the report's range.
- Nothing that's still to come is expected before the outlook's day, even if it has no date.
- The range of a thing that's still to come is exactly the slowest of that day, its dates, and its items
  and milestones with their outlook ranges. So a parcel is never expected before an item that has a
  range.
- The exact `not before` days, LATE and AT RISK, what holds a thing up, what to chase and refusing the
  year 10000 are only tested.

**Past days**
- Updates that were published after a day never change its report, with `--since` or without, or its
  outlook. Nor do they make either fail. Passing over a later line that can't be read is only tested.

**Saving**
- `add` keeps each line that the file had, and adds a single one at the end, unless the file has that
  line already. A stray CR at the very end becomes part of a line ending. That the new line says what
  was entered is only tested.
- Nothing else writes to a file, and `add` doesn't answer until the promise has been saved.

## What's only tested

Nothing is proved about the C code, though what it returns is checked for range on every call.
Reading promises is tested, with dates that don't exist, years that are left out, oddly written names,
lists with commas and "and", and endings or lengths of time where a milestone goes. So is saving,
against crashes, power cuts and runs at the same time. All three sections of the report, including
what's overdue and what `--since` leaves out, and both sections of the outlook are compared with a
plain model on generated updates.

A report on 100,000 updates to 200 rewards takes about three seconds. The time grows with the number
of things times the number of days that have updates, and with the square of the number of updates
that one thing has on one day. `--since` goes through the days up to its own a second time, so it can
take up to twice as long. An outlook takes about as long as a report, and then as long as it takes to
name all that each thing to chase holds up.
