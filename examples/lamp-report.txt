As of 2026-06-15

Deliveries
  lamp     2026-08-02 to 2026-08-11  waits for tooling; ships in box
  shade    2026-05-28                done
  box      2026-08-02 to 2026-08-11  held up by lamp
  tooling  2026-06-21 to 2026-06-30

History
  lamp: 2 delays, 133 days later than first promised
    2026-01-10  2026-03-01 to 2026-03-31  first date          "March"
    2026-03-02  2026-04-01 to 2026-06-30  DELAYED by 91 days  "the second quarter"
    2026-05-11  2026-07-13 to 2026-08-11  DELAYED by 42 days  "six weeks after tooling is finished"; because of tooling
    2026-06-08  2026-08-02 to 2026-08-11  narrowed            follows tooling
  shade: no delays
    2026-01-10  2026-04-01 to 2026-06-30  first date      "Q2"
    2026-04-06  2026-05-01 to 2026-05-31  narrowed        "May"
    2026-06-01  2026-05-28                done, narrowed  "done 28 May"
  box: 1 delay, 42 days later than first promised
    2026-01-10  2026-04-01 to 2026-06-30  first date          "contains lamp, shade"
    2026-04-06  2026-05-01 to 2026-06-30  narrowed            follows shade
    2026-05-11  2026-07-13 to 2026-08-11  DELAYED by 42 days  because of lamp
    2026-06-08  2026-08-02 to 2026-08-11  narrowed            "July"; follows lamp
  tooling: no delays
    2026-05-11  2026-06-01 to 2026-06-30  first date  "June"
    2026-06-08  2026-06-21 to 2026-06-30  narrowed    "late June"

Contradictions
  box: "July" (said 2026-06-08) means 2026-07-01 to 2026-07-31,
    but its item lamp is expected 2026-08-02 to 2026-08-11
