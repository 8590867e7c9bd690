# slips

slips is for a backer who is waiting for a crowdfunding project to deliver. You enter each promise as
it was worded, such as "March" or "six weeks after tooling", and it turns that into a range of days. It
tells a real delay from added detail, shows which reward holds up a parcel, and lists the promises that
contradict each other.

## Running it

Build it with `stet build`, which needs Linux with glibc and a C compiler. That writes tmp/main, and
the folder tmp/main.foreign that has to stay beside it.

Enter each promise with the day that it was published:

    $ tmp/main add tmp/mine.txt 2026-01-10 lamp March
    lamp: 2026-03-01 to 2026-03-31 (first date)
    $ tmp/main add tmp/mine.txt 2026-03-02 lamp "the second quarter"
    lamp: 2026-04-01 to 2026-06-30 (DELAYED by 91 days)
    $ tmp/main add tmp/mine.txt 2026-04-06 lamp May
    lamp: 2026-05-01 to 2026-05-31 (narrowed)

The file is plain text, like [examples/lamp.txt](examples/lamp.txt), so edit it to mend a mistake.
Ask for a report on any day, or leave out `--on` for today:

    $ tmp/main report examples/lamp.txt --on 2026-06-15
    As of 2026-06-15

    Deliveries
      lamp     2026-08-02 to 2026-08-11  waits for tooling; ships in box
      shade    2026-05-28                done
      box      2026-08-02 to 2026-08-11  held up by lamp
      tooling  2026-06-21 to 2026-06-30

    History
      lamp: 2 delays, 133 days later than first promised
        2026-01-10  2026-03-01 to 2026-03-31  first date          "March"
        2026-03-02  2026-04-01 to 2026-06-30  DELAYED by 91 days  "the second quarter"
        2026-05-11  2026-07-13 to 2026-08-11  DELAYED by 42 days  "six weeks after tooling is finished"; because of tooling
        2026-06-08  2026-08-02 to 2026-08-11  narrowed            follows tooling
      shade: no delays
        2026-01-10  2026-04-01 to 2026-06-30  first date      "Q2"
        2026-04-06  2026-05-01 to 2026-05-31  narrowed        "May"
        2026-06-01  2026-05-28                done, narrowed  "done 28 May"
      box: 1 delay, 42 days later than first promised
        2026-01-10  2026-04-01 to 2026-06-30  first date          "contains lamp, shade"
        2026-04-06  2026-05-01 to 2026-06-30  narrowed            follows shade
        2026-05-11  2026-07-13 to 2026-08-11  DELAYED by 42 days  because of lamp
        2026-06-08  2026-08-02 to 2026-08-11  narrowed            "July"; follows lamp
      tooling: no delays
        2026-05-11  2026-06-01 to 2026-06-30  first date  "June"
        2026-06-08  2026-06-21 to 2026-06-30  narrowed    "late June"

    Contradictions
      box: "July" (said 2026-06-08) means 2026-07-01 to 2026-07-31,
        but its item lamp is expected 2026-08-02 to 2026-08-11

To see only what's new since you last looked, give the report that day too, as in `--since 2026-05-11`.
It leaves out each thing that has the same range on both days, and the same mark of `done`, `shipped in`
or `overdue by`, or none. A thing with no date can still stay in, if it was delayed. History then has
only the newer lines, under headings that still count them all. Contradictions are listed in full.

A report goes by what was promised, however long ago. The outlook takes the same file and day, and
allows for the time that has gone by:

    $ tmp/main outlook examples/lamp.txt --on 2026-07-10
    As of 2026-07-10, if nothing slips further

    Still to come
      lamp     2026-08-21  LATE by 10 days; held up by tooling
      box      2026-08-21  LATE by 10 days; held up by lamp
      tooling  2026-07-10  LATE by 10 days

    Chase
      tooling: overdue by 10 days; holds up lamp, box

`LATE` means that it can no longer come by the report's deadline, and `AT RISK` that it may not. A
thing with no date says `not before` its soonest day, if that's still ahead. "Chase" has what's late
or undated with nothing else to blame, and whatever holds up the most comes first. The outlook writes
nothing, and adds no delay to any history.

It exits with 1 for an update that it can't accept, and with 2 for a wrong command line or a file
that it can't use. Delays and contradictions aren't errors.

## What you can enter

| Kind | Examples |
|-|-|
| A period | `5 May 2027`, `2027-05-05`, `March`, `Q2`, `the second half of 2027`, `2027` |
| Part of one, or two | `early March`, `mid-2027`, `end of Q1`, `March to April`, `June or May` |
| One end | `by June`, `before June`, `not before June`, `after May` |
| From the update's day | `in 4-6 weeks`, `within two months` |
| From a milestone | `six weeks after tooling is finished`, `within a month of tooling`, `after tooling ships` |
| What has happened | `done`, `done 28 May`, `shipped in May` |
| No date any more | `TBD`, `unknown` |
| A parcel | `contains lamp, shade and bulb`, `contains nothing` |

A period that has ended needs its year. Said in April, `March` and `not before March` both mean next
year's, so write `March 2026` for the one that has just gone.

Any other wording after `after` is usually taken as a milestone's name, so check what `add` says it
waits for. `after tooling wraps up` waits for a new thing called "tooling wraps up". `after Friday 5
June 2026` and `after about six weeks` name milestones too, so the delay that they announce is missed.
No name can have a comma or the word "and", so write `salt & pepper`.

A parcel whose only promise is `TBD` has no date, whatever its items show, until its next promise.

A bare `done` means the update's day. But a thing that was already done keeps its range, and a reward
that had shipped in a parcel takes that parcel's. A second `done` with a date means just the days that
it shares with the first, and corrects the first if there are none. Beside a `done` with a date, a bare
one from the same day adds nothing.

## What the history says

| Word | The new range, against the last one |
|-|-|
| narrowed | lies inside it, which is only added detail |
| DELAYED | starts after it ends |
| SLIPPED | ends later, but some of the old days are still possible. This counts as a delay too |
| earlier | starts sooner and ends sooner |
| widened | starts sooner, with the same deadline |

A delay is measured from the old deadline to the new one. It's "because of" the items and milestones
that take the thing past the old deadline, even if they slipped on an earlier day. `add` names them too.

A June box shows no date while its lamp is `TBD`, but you still want to know if it slips. So its history
goes by a *working range*, which is the range that it would have if each undated item or milestone kept
its last one. A working range is never printed, but its delays are. If a new list leaves a parcel with
no date, the items that it drops go on counting in that range as they did the day before, until the
parcel shows a date or is given a new promise. They never cause a delay.

[NOTES.md](NOTES.md) has the finer rules.

## Limits

**Delays that can be missed**
- An undated thing with no date of its own, such as a `TBD` parcel, has no working range. It keeps its
  last range for comparing, so a delay to it only shows once it has a range again.
- A parcel doesn't look inside an undated bundle. A reward can slip in there with no delay or
  contradiction for the parcel, or be "shipped in" it before its own date. List the rewards directly.
- "June or later" is still a range, so any later date narrows it and is no delay. A parcel with such an
  item, as with a bare `after tooling`, has no deadline to miss. Nothing without one is overdue, and
  only an undated thing is then chased.
- `--since` leaves out a thing that's `TBD` on both days, even if it was delayed in between.

**Delays that can be made up**
- `not before May` has no deadline, so it's a slip even after "Q2".
- A month with no year ignores the year that was promised. After "Q2 2027", "May" said in March 2026 is
  "earlier", and mending that is a delay.
- If a parcel swaps its late reward for one with nothing promised yet, it goes back to its own date as
  "earlier". So the new reward's date can count as a second delay.
- A working range can move earlier with no line in the history. A date inside the range that was last
  printed can then be called a delay.

**Parcels**
- A parcel isn't done until you say so. It becomes overdue even if all of its items have arrived.
- A report that a parcel is done isn't believed while an item can only be later. So a narrower report
  can reopen a parcel and delay it, and so can `done` for an undated bundle that holds a later reward.
  The other way round, `TBD` for the late item has the report believed, and the item "shipped in".
- The report can say that a parcel is "held up by" a reward that has shipped in another parcel, or that
  a thing "waits for" one. The outlook doesn't.
- A name that's slightly off, as with a curly apostrophe, is another thing, and its dates don't reach the
  parcel. A `# comment` after a list becomes part of the last name.

**Wording**
- `done`, `complete`, `shipped` and `delivered` are always about the past. Said in April, `delivered in
  May` means last May. Write just `May`.
- The order around `or` can matter. On 15 April, `March or April` is two months and `April or March` is
  twelve, and `Q4 or 2027` is just 2027. Write both years.
- `add` takes an update with a future date without a word, and today's report leaves it out.

**Milestones**
- A contradiction can go unlisted while a milestone has no date.
- A new date replaces a promise to follow a milestone. If that milestone then slips past the date, the
  report lists a contradiction, but the outlook has no note of it.

## What's proved

The compiler proves these rules for every run that gives an answer. They start from the promises as they
were read. Apart from the last two, they're about what the program works out, and not how it words that.

- **Added detail is no delay.** A range that lies inside a thing's last one is never counted as a delay.
  A date inside the last range gives such a range, unless an item, a milestone or a contradicting date
  goes past the old deadline.
- **A later deadline is a delay.** A thing gains exactly one delay on each day that its range, shown or
  working, ends later than its last one, and its history never loses a line.
- **A delay names its causes.** They are exactly the items and milestones that go past the old deadline.
  One that didn't move that day is let off if the promise to follow it is from that day, or if the thing
  stays done and it could have been ready in time.
- **A parcel is never expected before its slowest item.** The range of a thing that isn't done is exactly
  the slowest of its dates, its milestones and its items. A parcel only counts as done if it was reported
  done, and each of its own items that has a date could have been ready by then.
- **A contradiction is real.** Two statements are only called one if they share no day. One is always
  found if a thing's date ends before another of its dates starts, or before an item or a milestone that
  has a date allows.
- **`--since` hides no change of range.** A thing that it leaves out has the same range on both days, and
  is done on both or on neither.
- **The outlook is never sooner than the report,** and it expects nothing that's still to come before its
  own day.
- **A past day stays as it was.** Updates that were published after a day never change its report or its
  outlook, or make either fail.
- **Nothing that you entered is lost.** `add` keeps each line that the file had and adds at most one, and
  it doesn't answer until that's saved. No other command writes to a file.

The claims in src/ state these exactly, along with finer ones. `stet prove --list-claims` lists them.

## What's only tested

- Reading the file and its promises is only tested. That includes refusing a date that doesn't exist,
  and passing over a later line that can't be read. So is that a file is only refused for a good reason.
- Dates are read by glibc's `strptime` and `timegm`, in a sandbox. Nothing is proved about that C code,
  though what it returns is checked for range on every call.
- The wording and layout of every answer are only tested, and so is the line that `add` saves.
- Which of a thing's promises still stand is partly proved, and otherwise tested. The same goes for the
  days that a length of time leads to, what a second `done` means, and how dropped items count.
- It's only tested that narrowing a milestone delays nothing further down a chain.
- Finding the things that wait for each other is only tested. So are the other kinds of contradiction,
  what a change that's no delay follows, and what is marked as shipped, overdue or holding a parcel up.
- The outlook's LATE, AT RISK and `not before`, and what it says to chase, are only tested.
- Saving is tested against crashes, power cuts and runs at the same time.

The tests compare each section of the report and of the outlook with a plain model, on generated updates.

## Speed

A report on 100,000 updates to 200 rewards takes about four seconds. The time grows with the number of
things times the number of days that have updates, and with the square of the number of updates that
one thing has on one day. `--since` can take twice as long. An outlook takes about as long as a report,
plus the time to name all that each thing to chase holds up.
