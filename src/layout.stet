// The wording and the layout that the report and the outlook share.

import unicode
import ./history { History }
import ./plans { Id }
import ./ranges { Day, Range, day_text }

pub fn nothing_promised(day: Day) -> Text { "Nothing had been promised by {day_text(day)}.\n" }

pub fn section(title: Str, lines: [Text]) -> Text {
  if lines.is_empty() { return "{title}\n  none\n" }
  "{title}\n" + lines.map(line => "  {line}\n").join("")
}

pub fn aligned(rows: [List<Text>]) -> List<Text> {
  unicode.format_table(rows, []).lines().map(line => Text(line.trim_end()))
}

pub fn range_text(range: Range?) -> Text { range?.text() else "no date" }

pub fn names_of(story: History, ids: [Id]) -> Text {
  ids.map(id => story.things[id].name).join(", ")
}

pub fn days(count: Int) -> Text { count.with_noun("day", "days") }
