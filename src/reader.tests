// Reads the text of a screen back, as a user would.

// The same words, however they were wrapped, and without the borders and scroll bars among them.
pub fn words_of(text: Str) -> Text {
  text.replace("│", " ").replace("┃", " ").words().list().join(" ")
}

// Returns the lines inside the panel whose title begins like this.
pub fn panel(screen: Str, title: Str) -> List<Text> {
  lines = screen.lines()
  var inside = List<Text>()
  top = lines.find_where(line => line.contains("╭ {title}"))
    else panic("no panel is called {title}")
  edge = lines[top].cut_text("╭ {title}").0.char_count()
  for line in lines[top + 1..] {
    rest = line.char_list()[edge..].map(c => "{c}").join("").strip_prefix("│") else break
    inside.push(rest.cut_text("│").0)
  }

  inside
}

pub fn panel_words(screen: Str, title: Str) -> Text { words_of(panel(screen, title).join(" ")) }

// One network's row of the timeline. The counts are text, since a large one is rounded, as in 10k.
pub data TimelineRow { label: Text, strip: Text, looped: Text, dropped: Text, path: List<Text> }

// Returns its Loop and its Drop.
pub fn TimelineRow.counts(self) -> (Int, Int) {
  (some(looped), some(dropped)) =
    (@looped.to_int(), @dropped.to_int()) else panic("{@label}'s counts aren't exact")
  (looped, dropped)
}

// The networks' rows come after the headings, and before the usual path and the legend.
pub fn timeline_rows(screen: Str) -> List<TimelineRow> {
  lines = panel(screen, "Traffic to")
  lines[1..lines.size - 2].filter(line => not line.is_blank()).map(line => {
    words = line.trim_suffix("┃").words().map(word => copy word)
    [label, strip, looped, dropped, ..] = words else panic("this isn't a network's row: {line}")
    TimelineRow { label, strip, looped, dropped, path: copy words[4..] }
  })
}

pub fn row_of(rows: [TimelineRow], label: Str) -> TimelineRow {
  copy rows.first_where(row => row.label == label) else panic("{label} has no row")
}

// Adds up the Loop and Drop columns.
pub fn total_lost(rows: [TimelineRow]) -> Int {
  rows.map(row => row.counts()).sum(((looped, dropped)) => looped + dropped)
}

// Whether a name has a label's parts in their order, with anything at all in place of each "…".
pub fn reads_as(label: Str, name: Str) -> Bool {
  (start, some(rest)) = label.cut_text("…") else return label == name
  after = name.strip_prefix(start) else return false
  chars = after.char_list()
  List
    .filled_by(chars.size + 1, at => at)
    .any(at => { reads_as(rest, chars[at..].map(c => "{c}").join("")) })
}
