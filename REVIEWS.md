# Reviews

## 2027-01-08, at 815d101

Tried about 130 wordings of a promise, odd names, and the edges of `--on` and `--since`. Tried files
that were linked, piped, doubled or cut short, 40 `add`s at once, and 100,000 updates (5 to 6 seconds
for each command). On 6,000 random files, checked past days, `--since` against the two full reports,
parcels against their items, the outlook against the report, and that the order of lines doesn't
matter. Nothing panicked, and no entry was lost. There are two bugs.

### Bugs

**1. `TBD` moves a parcel earlier, and a date inside its old promise is then a delay.**

    2026-01-10 box: contains lamp
    2026-01-10 lamp: March
    2026-01-10 box: June
    2026-04-15 box: TBD
    2026-05-01 box: mid June

Right: the box has no delays, and "mid June" narrows June, as it does without the first two lines.
The backer was told June, then nothing, then mid June. SPEC.md says that a narrowing is never a delay,
and rule 1 in NOTES.md adds "also across a spell with no date". README.md gives `TBD` as "No date any
more", so it can't bring the box forward or make it overdue.

Seen: the history counts "1 delay", and `add` answers the last two lines with:

    box: 2026-03-01 to 2026-03-31 (earlier; overdue by 15 days; held up by lamp)
    box: 2026-06-11 to 2026-06-20 (DELAYED by 81 days; slowest item: lamp)

If the lamp was done on 20 March, the outlook for 15 April says to chase `box: overdue by 26 days`,
though the box was never promised before June. NOTES.md's "slowest of its own dates, its milestones
and its items" does give March, and a test in src/forecasts.tests expects a `TBD` parcel to show its
items' range. Neither lets it off rule 1.

**2. The report says that a parcel is held up by a reward that has shipped.**

    2026-01-10 box: contains lamp, shade
    2026-01-10 lamp: Q3
    2026-01-10 shade: July
    2026-07-02 wave 1: contains lamp
    2026-07-02 wave 1: shipped

Right: on 15 August the lamp isn't named as holding up the box, which only waits for the shade.
NOTES.md says that the slowest item is an unfinished one. The outlook for that day says that what has
shipped holds nothing up, and chases the shade.

Seen, with `report --on 2026-08-15`:

    box     2026-07-01 to 2026-09-30  held up by lamp
    lamp    2026-07-01 to 2026-09-30  shipped in wave 1
    shade   2026-07-01 to 2026-07-31  overdue by 15 days; ships in box

With `lamp: TBD` in place of Q3, the report has the box "held up by lamp", and the outlook "held up by
shade". Likewise, `manual: 2 weeks after lamp ships` still "waits for lamp".

### For the owner to decide

Each of these follows README.md or NOTES.md, but could mislead a backer. I ran them all.

- **Noting that a reward arrived unships its parcel.** The box contains a lamp and a shade, both May.
  After `box: shipped` on 10 May, `lamp: delivered` on the 14th gives the box "DELAYED by 21 days" and a
  contradiction. From June the box and the shade are overdue, and the shade is to be chased.
- **"delivered in May", said in April, is done last May.** A reward that was due in June becomes
  `2025-05-01 to 2025-05-31  done, earlier`, before the file's first update, and leaves the outlook.
  "complete in June" is read in the same way, and so is "done 16 April" on the 15th.
- **An item with no deadline hides all of its parcel's slips.** With `lamp: after tooling` and a date
  for tooling, a box that goes from March to June to December is "narrowed" twice. It has "no delays"
  and is never overdue. With `lamp: TBD` its slips are delays.
- **A promise with no deadline is never chased.** "not before March 2026" still has no note in August
  2027, and Chase says `none`. A `TBD` would be chased.
- **A name that's slightly off drops out of its parcel.** With `box: March` and `maker’s pin: July`
  (a curly apostrophe, as pasted), `box: contains maker's pin` leaves the box in March, with no
  contradiction. `add` gives no hint, though the report lists both names. A `# comment` after a list of
  items does the same, since it becomes part of the last name.
- **A reward can be "shipped" against its own promise, with no contradiction.** That's so for an August
  lamp in an undated bundle, whose box shipped in May. It's also so for a `TBD` bulb that's first listed
  three weeks after its box shipped. Both leave the outlook.
- **`--since` can miss a delay between two `TBD`s.** A lamp goes March, TBD, June ("DELAYED"), TBD. Since
  a day in the first TBD spell, it's left out.
- **A new date drops the milestone from the outlook.** After "six weeks after tooling" and then "May",
  tooling slips to August. The report lists the contradiction, but the outlook has May with no note.
- **The order around `or` can matter by ten months.** "December or January 2027" is two months, but
  "January 2027 or December" is all of 2027. On 15 April, "March or April" is two months, and "April or
  March" is twelve.
- **A file whose lines end in a lone CR, and that starts with a comment,** gives "Nothing had been
  promised", and no error.

## 2027-01-08, second review, at a049bf5

Looked where the first review didn't: working ranges, lists of items that change, bundles inside
parcels, and statements that are repeated. On 4,000 random files, checked delays against the ranges
that were printed, that repeating `done` adds no delay, that repeating a list changes no delivery, and
that Chase names all that's late. Tried about 90 wordings, 14 settings of `TZ`, wrong command lines,
odd paths, a full standard output, a parcel of 5,000 items and 300 nested parcels (each under a second).
Nothing panicked, and no entry was lost. There are four more bugs.

### Bugs

**1. After an item is swapped, a narrowing is a delay, and one slip is counted twice.**

    2026-01-10 box: contains lamp
    2026-01-10 box: March
    2026-01-10 lamp: March
    2026-02-10 lamp: June
    2026-03-10 box: contains lamp v2
    2026-03-10 lamp v2: TBD
    2026-04-10 lamp v2: mid June

Right: the box has one delay. The backer had June, then no date, then mid June. SPEC.md says that a
narrowing is never a delay, and rule 1 in NOTES.md adds "also across a spell with no date".

Seen, with `report --on 2026-05-15`:

    box: 2 delays, 81 days later than first promised
      2026-01-10  2026-03-01 to 2026-03-31  first date          "contains lamp"; "March"
      2026-02-10  2026-06-01 to 2026-06-30  DELAYED by 91 days  because of lamp
      2026-03-10  no date                   undated             "contains lamp v2"
      2026-04-10  2026-06-11 to 2026-06-20  DELAYED by 81 days  because of lamp v2

This follows README.md's working range, but that doesn't let it off rule 1. Unlike the first review's
bug 1, the box is never `TBD`, and never shows the earlier range again.

**2. A `TBD` item hides its parcel's delay, by a date that was withdrawn before the parcel existed.**

    2026-01-10 lamp: December
    2026-01-20 lamp: TBD
    2026-02-01 box: contains lamp
    2026-02-01 box: March
    2026-03-01 box: June
    2026-04-01 lamp: May

Right: the box is "DELAYED by 91 days" on 1 March, as it is without the first line. It was only ever
given March and then June. Rule 2 says that an item with no date never hides a delay to a thing that
has a date of its own.

Seen: `add` answers June with `box: no date (undated; held up by lamp)`, and `report --on 2026-03-15
--since 2026-02-15` has `none` in every section. With `report --on 2026-06-01`:

    box: no delays
      2026-02-01  no date                   undated  "contains lamp"; "March"
      2026-03-01  no date                   undated  "June"
      2026-04-01  2026-06-01 to 2026-06-30  earlier  follows lamp

It can also make up a delay. After the first two lines, a box that's promised for June and later lists
the lamp is "DELAYED by 184 days". That still counts once the lamp is given mid June. NOTES.md does say
that such an old range counts, under "Working ranges", so that line and rule 2 can't both hold.

**3. Saying "done in May" twice is a delay, to the thing and to what follows it.**

    2026-01-10 tooling: May
    2026-01-10 lamp: six weeks after tooling
    2026-05-15 tooling: done in May
    2026-06-02 tooling: done in May

Right: neither has a delay. Tooling was promised for May and was done in May, and June's update only
repeats that, word for word. Rule 9 covers only a `done` with no date, and NOTES.md's cut-off at the
update's day does give these ranges. But nothing has slipped, so no owner would want a delay here.

Seen, with `report --on 2026-06-15`: each heading counts "1 delay". On 2 June, tooling is `done, SLIPPED
by 16 days`, and the lamp is `SLIPPED by 16 days  because of tooling`.

**4. Some plain dates and lengths of time after `after` become milestones, which hides the delay.**

    2026-01-10 lamp: March
    2026-04-15 lamp: after Friday 5 June 2026

Right: it's refused, or read as "after 5 June 2026" is, which gives `2026-06-06 or later (DELAYED, with
no deadline)`. README.md and NOTES.md both say that a date or a length of time isn't taken as a name.

Seen: `add` saves it, and answers `lamp: no date (undated; waits for Friday 5 June 2026)`. The lamp has
"no delays", and the outlook says to chase `Friday 5 June 2026: no date; holds up lamp`. These become
milestones too: "after the first of May", "after the first week of May", "after May '27", "after about
six weeks", "after six more weeks" and "after 2 business days".

### For the owner to decide

Each of these follows README.md or NOTES.md, but could mislead a backer. I ran them all.

- **An undated bundle hides its parcel's delay, despite rule 2.** A March box contains a bundle of a
  lamp and a `TBD` bulb, and the lamp slips from March to August. The box has "no delays" and no
  contradiction. If it lists the two directly, it has a delay of 153 days and a contradiction.
- **A contradiction goes unlisted while a milestone has no date.** A March box has none with a lamp
  that's "August" and "after tooling", if tooling is `TBD`. Nor has a box that's "2 weeks after tooling"
  (March) with an August lamp, once it's also "1 week after artwork", which has nothing promised.
- **Withdrawing a reward's date ships it.** A box is reported shipped on 10 May, and isn't believed,
  since its lamp is due in August. After `lamp: TBD` in June, the box is "done, earlier", the lamp is
  "shipped in box", and there's no contradiction and nothing to chase.
- **A parcel whose items have all arrived is overdue for good.** With both of its June items
  `delivered` on 5 June, the outlook for 1 August says to chase `box: overdue by 57 days`.
- **A month with no year ignores the year that was promised.** After "Q2 2027", "May" said in March
  2026 is "earlier", in 2026. "mid May", said that June, is then "DELAYED by 354 days".
- **"Q4 or 2027", said in April 2026, leaves out Q4 2026.** It's read as all of 2027, and "Q4 to 2027"
  as Q4 2027 alone.
- **"not before" is a slip even inside the old range.** Q2, "not before May" and then June count as "1
  delay". After June and then a bare "after tooling" (March), December reads "narrowed".
- **An emptied parcel only forgets its last range for others.** After a March item, `contains nothing`
  and then "June", its own history says "DELAYED by 91 days". NOTES.md says that it "forgets its last
  range", which could be read as promising "first date".
- **`add` takes an update from the future without a word.** With 2062 typed for 2026, it's saved and
  answered as usual, and today's report leaves it out.
