# Reviews

## 2027-01-08, at 815d101

Tried about 130 wordings of a promise, odd names, and the edges of `--on` and `--since`. Tried files
that were linked, piped, doubled or cut short, 40 `add`s at once, and 100,000 updates (5 to 6 seconds
for each command). On 6,000 random files, checked past days, `--since` against the two full reports,
parcels against their items, the outlook against the report, and that the order of lines doesn't
matter. Nothing panicked, and no entry was lost. There are two bugs.

### Bugs

**1. `TBD` moves a parcel earlier, and a date inside its old promise is then a delay.**

    2026-01-10 box: contains lamp
    2026-01-10 lamp: March
    2026-01-10 box: June
    2026-04-15 box: TBD
    2026-05-01 box: mid June

Right: the box has no delays, and "mid June" narrows June, as it does without the first two lines.
The backer was told June, then nothing, then mid June. SPEC.md says that a narrowing is never a delay,
and rule 1 in NOTES.md adds "also across a spell with no date". README.md gives `TBD` as "No date any
more", so it can't bring the box forward or make it overdue.

Seen: the history counts "1 delay", and `add` answers the last two lines with:

    box: 2026-03-01 to 2026-03-31 (earlier; overdue by 15 days; held up by lamp)
    box: 2026-06-11 to 2026-06-20 (DELAYED by 81 days; slowest item: lamp)

If the lamp was done on 20 March, the outlook for 15 April says to chase `box: overdue by 26 days`,
though the box was never promised before June. NOTES.md's "slowest of its own dates, its milestones
and its items" does give March, and a test in src/forecasts.tests expects a `TBD` parcel to show its
items' range. Neither lets it off rule 1.

**2. The report says that a parcel is held up by a reward that has shipped.**

    2026-01-10 box: contains lamp, shade
    2026-01-10 lamp: Q3
    2026-01-10 shade: July
    2026-07-02 wave 1: contains lamp
    2026-07-02 wave 1: shipped

Right: on 15 August the lamp isn't named as holding up the box, which only waits for the shade.
NOTES.md says that the slowest item is an unfinished one. The outlook for that day says that what has
shipped holds nothing up, and chases the shade.

Seen, with `report --on 2026-08-15`:

    box     2026-07-01 to 2026-09-30  held up by lamp
    lamp    2026-07-01 to 2026-09-30  shipped in wave 1
    shade   2026-07-01 to 2026-07-31  overdue by 15 days; ships in box

With `lamp: TBD` in place of Q3, the report has the box "held up by lamp", and the outlook "held up by
shade". Likewise, `manual: 2 weeks after lamp ships` still "waits for lamp".

### For the owner to decide

Each of these follows README.md or NOTES.md, but could mislead a backer. I ran them all.

- **Noting that a reward arrived unships its parcel.** The box contains a lamp and a shade, both May.
  After `box: shipped` on 10 May, `lamp: delivered` on the 14th gives the box "DELAYED by 21 days" and a
  contradiction. From June the box and the shade are overdue, and the shade is to be chased.
- **"delivered in May", said in April, is done last May.** A reward that was due in June becomes
  `2025-05-01 to 2025-05-31  done, earlier`, before the file's first update, and leaves the outlook.
  "complete in June" is read in the same way, and so is "done 16 April" on the 15th.
- **An item with no deadline hides all of its parcel's slips.** With `lamp: after tooling` and a date
  for tooling, a box that goes from March to June to December is "narrowed" twice. It has "no delays"
  and is never overdue. With `lamp: TBD` its slips are delays.
- **A promise with no deadline is never chased.** "not before March 2026" still has no note in August
  2027, and Chase says `none`. A `TBD` would be chased.
- **A name that's slightly off drops out of its parcel.** With `box: March` and `maker’s pin: July`
  (a curly apostrophe, as pasted), `box: contains maker's pin` leaves the box in March, with no
  contradiction. `add` gives no hint, though the report lists both names. A `# comment` after a list of
  items does the same, since it becomes part of the last name.
- **A reward can be "shipped" against its own promise, with no contradiction.** That's so for an August
  lamp in an undated bundle, whose box shipped in May. It's also so for a `TBD` bulb that's first listed
  three weeks after its box shipped. Both leave the outlook.
- **`--since` can miss a delay between two `TBD`s.** A lamp goes March, TBD, June ("DELAYED"), TBD. Since
  a day in the first TBD spell, it's left out.
- **A new date drops the milestone from the outlook.** After "six weeks after tooling" and then "May",
  tooling slips to August. The report lists the contradiction, but the outlook has May with no note.
- **The order around `or` can matter by ten months.** "December or January 2027" is two months, but
  "January 2027 or December" is all of 2027. On 15 April, "March or April" is two months, and "April or
  March" is twelve.
- **A file whose lines end in a lone CR, and that starts with a comment,** gives "Nothing had been
  promised", and no error.
