# Each line is DATE NAME: PROMISE, where DATE is the day that the update was published.
2026-01-10 lamp: March
2026-01-10 shade: Q2
2026-01-10 box: contains lamp, shade
2026-03-02 lamp: the second quarter
2026-04-06 shade: May
2026-05-11 lamp: six weeks after tooling is finished
2026-05-11 tooling: June
2026-06-01 shade: done 28 May
2026-06-08 tooling: late June
2026-06-08 box: July
