# Notes

## Rules that must always hold
1. A promise that narrows the range I had is never called a delay, also across a spell with no date.
   Rule 3 outranks this, where detail shows that a parcel can't have been done.
2. When the date that I was given moves later, I'm told so. An item or milestone that has no date, or
   has had no promise yet, never hides a delay to a thing that has a date of its own. But a parcel
   doesn't look inside an undated bundle, so a slip in there only reaches it once the bundle has a date.
3. A parcel is never expected before any item that has a date, in the report or in the outlook.
4. The report or the outlook for a past day uses only the updates published by that day.
5. A month stays a whole month, and a date that doesn't exist is refused.
6. Entering a promise never loses or spoils the ones that I entered before.
7. A parcel waits for the same items, whether I list them with commas or with "and".
8. A parcel's delay names every item that takes it past its old deadline, and no other item.
9. Reporting again that a thing is done never delays it, if the report has no date or shares a day with
   the range that it showed. One with no date moves neither the thing nor what follows it. Rule 3
   outranks a second report that ends before one of a parcel's items can be ready.
10. The outlook never expects anything that's still to come before its day, or sooner at either end
    than the report does.
11. Apart from its first line, spacing and `none`, a report with `--since` prints only lines that the
    full report has, in the same order.
12. By itself, a shipped reward's "done" with no date never puts it after its parcel. A later
    reward inside it still can, by rule 3.
13. A date that a reward lost before a parcel listed it never changes that parcel's history.

## Other rules

### Reading a promise
- A promise with no year means the first such period that hasn't ended on the update's day. After
  `done`, it means the last one that has begun.
- A length of time counts from the last such period instead, if that's nearer than the next and the
  time hasn't run out. So "two weeks after 10 March", said on 15 March, is this year's.
- An end of a span that has no year takes the nearest one to the other end, so "29 February to March
  2027" is refused.
- `or` covers both of its periods, and the days between. It's read as a span, or with each period by
  itself, sharing any year that's written, whichever leaves them nearer. So "June or May" is two
  months, and so is "December or January".
- `by June` and `before the end of June` run from the update's day to June's last. `after the start
  of June` runs from its first.
- Early, mid and late in a month are days 1 to 10, 11 to 20 and the rest. In a quarter, a half or a
  year they're thirds. `start of`, `middle of` and `end of` otherwise mean the same, so `before the
  middle of June` ends on the 10th.
- Months after the last day of a month end on the last day of a month, so a month after February
  is all of March.
- Years are written from 1000 to 9999, so "March 27" is a day. An update that leads past 9999 is
  refused. Seasons and dates such as 3/4/2026 are refused, as they differ by country.
- Names ignore case, a leading "the" and a final full stop, and can't have a colon. Two milestones take
  two promises, since no name has the word "and". "rock-and-roll" is a name.
- In a list of items, "and" parts two of them as a comma does, and ", and" is one parting. Each
  parting needs an item on both sides.
- After `after`, what's written as a date or a length of time is never a milestone's name. So "after 30
  February", "after Sept", "after 3.4.2026", "after two weeks" and "after a few years" are refused, while
  "after batch 2", "after launch day" and "after spring" name milestones. So does anything before an
  ending, as in "after H1 ships" or "after two weeks are complete".
- One ending is dropped from a milestone's name: "finishes", "completes", "ships", or a word for done
  after "is", "are", "has", "have", "has been" or "have been". So "after cargo ships" follows
  "cargo", and "after cargo ships are done" follows "cargo ships". "after the ships" follows "ships".
- A line that can't be read stops `add`, and every report except for days before its own date. A file
  that isn't UTF-8 stops them all.
- Lines end with LF or CR LF. A CR by itself doesn't end one, even in a comment.
- Entering a line that the file already has changes nothing. When a line is added, a stray CR at the very
  end of the file becomes part of a line ending.

### Which promises stand
- Updates count by the day they were published, and not by their order in the file.
- A thing's promises from one day stand together, and replace all of its earlier ones. A parcel's
  list of items works the same way, separately. Listing an item in one parcel doesn't take it out
  of another.
- One day's dates for a thing narrow each other. If two share no day, the slower is believed, and
  the rest still narrow it. So "April", "June" and "2026" together mean June. `TBD` beside another
  promise of that day adds nothing.
- A thing has *a date of its own* if its standing promises include a date, or a length of time after
  a milestone that shows a date. A bare "after" isn't one.
- A thing is expected with the slowest of its own dates, its milestones and its items. It has no
  date while it's part of a circle, or while any of those milestones or items has none, except as
  "Nothing promised yet" says below.
- A new list of items is no promise, so it doesn't give a `TBD` parcel its date back.
- Beside a date, or a length of time after a milestone, a bare "after tooling" adds no time of its
  own. The thing is expected with the slowest of those promises and tooling's own range, and tooling
  is only blamed for a delay if that range goes past the old deadline. With no such promise beside
  it, "after tooling" has no deadline. Nor does it ever set one in a contradiction.
- A promise is compared with the range that it replaces, even across a spell with no date. After
  "Q2" and then "April", "June" is a delay, though it's inside Q2.
- Passing time moves no range. What's past its deadline is marked overdue, unless it's done or in a
  parcel that is, at any depth.
- A parcel's slowest item is the unfinished one with the latest deadline, and then the latest
  start. One with no date is slowest of all. It's said to hold the parcel up unless the parcel has
  a later deadline for another reason.

### Reports of being done
- A report goes by what the thing showed on the day before, so one that wasn't believed doesn't count as
  an earlier report.
- A period after `done` is cut off at the update's day, and one that hasn't begun is refused. It isn't
  narrowed by a parcel that the thing has shipped in, so a reward's "done 14 May" contradicts a box that
  shipped on 10 May, and reopens it.
- A reward may have shipped in several done parcels, at any depth, even one inside another. Its bare
  "done" takes the one that ends first, and then starts first.
- Beside a promise from the same day that isn't a dated "done", a bare one counts as a date.
- A report isn't believed while another promise from that day can only be later. Of a parcel's items,
  only its own dated ones can rule it out, and the delay then names them.

### Causes in the history
- A delay is "because of" every item and milestone that the thing counts and that goes past the old
  deadline, on whatever day it moved. Items come first, in the order of their list.
- A milestone that didn't move that day isn't named if the promise to follow it is from that day.
  Gaining or losing a date is a move.
- For a thing that was done and still is, what didn't move that day is only named if it can't have
  been ready by the old deadline. So if a box was done on 10 May, and "done 20 May" corrects that, a
  lamp that still says "Q2" isn't named.
- `add` names the causes of a delay alone, right after its verdict.
- Any other change "follows" those that moved on that day. They aren't named beside a thing's own
  update, unless that line goes from one range to another.

### Nothing promised yet
This is about a thing that has no promise and no items. It shows no date itself.
- As a milestone, it takes nothing away from a thing that has a date of its own. The thing still
  "waits for" it.
- As an item, it doesn't take away what the parcel's own promises give it, whether they're dates or
  follow milestones. If any one of them gives a range, it isn't named as holding the parcel up or as
  its slowest item, even while something else leaves the parcel with no date.
- From its first promise on, even `TBD`, it counts as any other does. If that changes a range, the
  history names it as the cause.
- `contains nothing` puts a parcel that has had no promise back in this state. Its last range then no
  longer counts in any working range, though its own next promise is still compared with it.

### Working ranges
- A thing that has a date of its own but shows none has a working range, unless it's part of a circle.
- It's compared with the thing's last range, working or shown, and becomes what the next is compared
  with, even on a day that has no line. So it can be the first range or the present one for "later
  than first promised".
- A delay to it has a line whether or not the thing was spoken of. Its causes include an undated
  item or milestone that counts with its last range. Any other change to it adds no line, and a line
  that's there anyway says "undated".
- Deliveries, contradictions and the things that wait for it never go by it.
- An undated item or milestone counts only with a range that it showed while the thing was waiting for
  it, with no break since, or else not at all. So one that's lost on the day that the waiting begins
  doesn't count. A new list or promise that still names it is no break, even if it turns a milestone
  into an item, or back.
- Dropped items count beside any that were dropped earlier. Their later moves don't count, unless they're
  listed again. A new promise stops them counting even if it's a repeated one, or is from the list's own day.
- Dropped items may end later than the parcel's last range, if it was done or had no range on the day
  before, and then they count as that range. If it never had one, they don't count.
- If a length of time after an undated milestone's last range would pass the year 9999, the working
  range has no deadline, and nothing is refused.

### Contradictions
Only statements that still stand can contradict each other, so a promise that replaces another is no
contradiction of it. These are listed as they stand on the report's day:
- Two promises for a thing, from one day, that share no day. Following two milestones is none,
  since the thing waits for both, so only the slowest of them sets a deadline. None does for a thing
  that's done.
- A parcel that's promised, or reported done, before one of its items can be ready.
- A date that comes before a milestone which the thing was earlier said to follow, until the thing
  is done or is said to follow something anew.
- A thing that was reported done, and is then promised for later, or waits for something later.
- Things that wait for each other in a circle.

### A report with `--since`
- A thing that the report for the `--since` day doesn't list is always new. More days overdue, another
  parcel and a thing's other notes make no difference. Nor does a move that was undone between the two days.
- For rule 2's sake, an undated thing stays in if its history has a delay after the `--since` day,
  unless it has the same working range on both days, or has one on neither.
- The notes in Deliveries may name things that are left out. A thing with no history line after the
  `--since` day has no heading.
- The `--since` day may be the report's own, or come before the first update. A later one than the
  report's is a wrong command line, whatever the file holds.

### The outlook
- It fails wherever the report for its day does. It's also refused if one of its ranges or soonest
  days would pass the year 9999. An undated thing has no deadline, so only its soonest day can.
- What the report shows as done or "shipped in" is left out, keeps its range for whatever waits for
  it, and holds nothing up.
- A thing that the report dates is expected, at both ends, with the slowest of the outlook's day, its
  own dates, and its items and milestones. It counts the same ones as in the report, in the same way,
  but with their outlook ranges.
- An undated thing stays undated. Its *soonest day* is the first day that the same rule gives, where an
  undated item or milestone starts on its own soonest day, or is left out if it has shipped. Working
  ranges and last ranges play no part. Nor does a milestone that the report passes over, so "six weeks
  after artwork" adds nothing beside "June" while artwork has nothing promised.
- A circle's member has the outlook's day as its soonest, whatever its own dates and its items say.
  Its only note is "in a circle", so nothing holds it up.
- A thing whose deadline is later than the report's is LATE if it starts after the report's deadline,
  and otherwise AT RISK, by the days from one deadline to the other.
- It's "held up by" all that it counts and that take it past the report's deadline. With no deadline
  or no date, it's held up by all that it counts and that are LATE, AT RISK, undated or held up. Each
  is named once, in the order of a delay's causes.
- "Chase" has each thing that's LATE or undated and is held up by nothing, with all that it holds up at
  any depth, in the report's order. One with nothing promised is left out unless it holds something
  up. Whatever holds up the most comes first, and ties keep the report's order.
