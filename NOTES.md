# Notes

## Open questions
- **Which "earlier range" does a promise have to narrow?** We take it to be the range that it
  replaces. After "Q2" and then "April", "June" is a delay, though it's inside Q2. Otherwise one
  early "2026" would excuse every slip that year.
- **When do promises contradict each other?** A newer promise replaces an older one, so that's a
  slip and no contradiction. We list the statements that still stand and can't all be true.

## Rules that must always hold
1. A promise that narrows the range I had is never called a delay.
2. When my deadline moves later, I'm told so.
3. A parcel is never expected before its slowest item.
4. The report for a past day uses only the updates published by that day.
5. A month stays a whole month, and a date that doesn't exist is refused.
6. Entering a promise never loses or spoils the ones that I entered before.
