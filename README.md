# slips

Turns a crowdfunding project's vague delivery promises into date ranges. It tells real delays from
added detail, shows which reward holds up a parcel, and lists promises that contradict each other.
Dates are read by glibc's `strptime` and `timegm`, in a sandbox.

Build it with `stet build`, which needs Linux with glibc and a C compiler. That writes tmp/main,
and the folder tmp/main.foreign that has to stay beside it.

Enter each promise with the day that it was published:

    $ tmp/main add tmp/mine.txt 2026-01-10 lamp March
    lamp: 2026-03-01 to 2026-03-31 (first date)
    $ tmp/main add tmp/mine.txt 2026-03-02 lamp "the second quarter"
    lamp: 2026-04-01 to 2026-06-30 (DELAYED by 91 days)
    $ tmp/main add tmp/mine.txt 2026-04-06 lamp May
    lamp: 2026-05-01 to 2026-05-31 (narrowed)

The file is plain text, like [examples/lamp.txt](examples/lamp.txt), so edit it to mend a mistake.
Ask for a report on any day, or leave out `--on` for today:

    $ tmp/main report examples/lamp.txt --on 2026-06-15
    As of 2026-06-15

    Deliveries
      lamp     2026-08-02 to 2026-08-11  waits for tooling; ships in box
      shade    2026-05-28                done
      box      2026-08-02 to 2026-08-11  held up by lamp
      tooling  2026-06-21 to 2026-06-30

    History
      lamp: 2 delays, 133 days later than first promised
        2026-01-10  2026-03-01 to 2026-03-31  first date          "March"
        2026-03-02  2026-04-01 to 2026-06-30  DELAYED by 91 days  "the second quarter"
        2026-05-11  2026-07-13 to 2026-08-11  DELAYED by 42 days  "six weeks after tooling is finished"; because of tooling
        2026-06-08  2026-08-02 to 2026-08-11  narrowed            follows tooling
      shade: no delays
        2026-01-10  2026-04-01 to 2026-06-30  first date      "Q2"
        2026-04-06  2026-05-01 to 2026-05-31  narrowed        "May"
        2026-06-01  2026-05-28                done, narrowed  "done 28 May"
      box: 1 delay, 42 days later than first promised
        2026-01-10  2026-04-01 to 2026-06-30  first date          "contains lamp, shade"
        2026-04-06  2026-05-01 to 2026-06-30  narrowed            follows shade
        2026-05-11  2026-07-13 to 2026-08-11  DELAYED by 42 days  because of lamp
        2026-06-08  2026-08-02 to 2026-08-11  narrowed            "July"; follows lamp
      tooling: no delays
        2026-05-11  2026-06-01 to 2026-06-30  first date  "June"
        2026-06-08  2026-06-21 to 2026-06-30  narrowed    "late June"

    Contradictions
      box: "July" (said 2026-06-08) means 2026-07-01 to 2026-07-31,
        but its item lamp is expected 2026-08-02 to 2026-08-11

It exits with 1 for an update that it can't accept, and with 2 for a wrong command line or a file
that it can't use. Delays and contradictions aren't errors.

## What you can enter

| Kind | Examples |
|-|-|
| A period | `5 May 2027`, `2027-05-05`, `March`, `Q2`, `the second half of 2027`, `2027` |
| Part of one, or two | `early March`, `mid-2027`, `end of Q1`, `March to April` |
| One end | `by June`, `before June`, `not before June`, `after May` |
| From the update's day | `in 4-6 weeks`, `within two months` |
| From a milestone | `six weeks after tooling is finished`, `within a month of tooling`, `after tooling` |
| What has happened | `done`, `done 28 May`, `shipped in May` |
| No date any more | `TBD`, `unknown` |
| A parcel | `contains lamp, shade`, `contains nothing` |

## What the history says

| Word | The new range, against the last one |
|-|-|
| narrowed | lies inside it, which is only added detail |
| DELAYED | starts after it ends |
| SLIPPED | ends later, but some of the old days are still possible. This counts as a delay too |
| earlier | starts sooner and ends sooner |
| widened | starts sooner, with the same deadline |

A delay is measured from the old deadline to the new one.

A thing can have a date of its own, such as "June", or "six weeks after tooling" once tooling has a
date, and still show no date because an item or a milestone has none. Unless it's part of a circle,
its history then goes by its *working range*. That's the range it would have if each undated item or
milestone counted with the last range that it showed, or not at all if it never showed one. A working
range is never printed, but its delays are, and the heading counts them:

    box: 1 delay, 91 days later than first promised
      2026-01-10  no date                   undated             "contains lamp, shade"; "March"
      2026-03-02  no date                   DELAYED by 91 days  "June"
      2026-04-01  2026-06-01 to 2026-06-30  unchanged           follows shade

There are two limits:

- An undated thing with no date of its own has no working range. It keeps its last range for
  comparing, so a delay to it only shows once it has a range again.
- "June or later" is still a range, so "July or later" narrows it and is no delay, even where the
  open end comes from an item.

## What's proved

- When a day is added to a thing's history, its range, shown or working, is compared with the last
  one and takes its place. One that lies inside it is never counted as a delay, and one with a later
  deadline always is, once. A day with neither kind of range leaves the last one in place. That each
  day is added, with the right range, is only tested.
- Outside a circle, a thing is marked as having a working range exactly if it shows no date and has
  one of its own. That range is no sooner than the last one that's remembered for any of its items.
  Remembering those, the part that milestones play, and that it's no later than it need be are only
  tested.
- A parcel that's still to come is never expected before any of its items, at either end of its
  range. It has no date while an item has none, unless the parcel has a promise of its own and that
  item has nothing promised yet. It only counts as done if each item that has a date could have been
  ready by then. That it's expected no later than it need be is only tested, apart from the rule on
  a bare "after" below.
- Outside a circle, a milestone or an item with nothing promised yet never leaves a thing undated
  that has a date of its own. Nor does such an item leave a parcel undated whose milestones all have
  dates. Finding the circles, and naming the cause of a change, are only tested.
- If a thing has a date and follows its milestones only by a bare "after", its range ends no later
  than the last of its dates, milestones and items. A bare "after" beside a length of time is only
  tested.
- Of the items that a parcel waits for, those that are picked as slowest aren't done, and no other
  that's still to come has a later deadline. Which items it waits for is only tested.
- Two lists of updates that agree on what was published by a day give the same report for that
  day. Reading the file into that list is only tested.
- Two statements are only paired as a contradiction if their ranges share no day. Working out
  those ranges, and finding every pair and circle, is only tested.
- Adding a line to the file's text keeps all that was there.

Nothing is proved about the C code, though what it returns is checked for range on every call.
Reading dates, adding lags and wording the report are tested. So is saving, against crashes, power
cuts and runs at the same time. Ranges and delays are compared with a plain model on generated
updates. A report on 100,000 updates takes about three seconds. The time grows with the number of
things times the number of days that have updates.
