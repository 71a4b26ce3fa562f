// The survey's table, which has a side for each set of rules. It's given no rehearsal, so no key in
// it can alter one.
import extra/term_ui as ui
import extra/tui { Run, Style }
import ./app { SurveyPage }
import ./look { accent, alarm, faint, plain, span, strong }
import ./network { Id }
import ./rules { Rules }
import ./run
import ./scenario { Scenario }
import ./short_names { Names }
import ./story
import ./survey { Comparison, Row, Survey }
import ./trial { Figures, Outcome }
import ./wrapping { Passage }

const keys = [("↑↓", "row"), ("←→", "side"), ("enter", "rehearse it"), ("esc", "close")]
const headings: List<Text> = ["Cut", "Detour", "Lost", "Stuck"]
const top_name = "No failure"
const comparison_width = 8

// The lines below the table keep this many rows, so that it seldom changes height. They can have
// all the rest but these.
const min_detail_rows = 4
const min_other_rows = 10

// At 80 by 24, three lists of a dozen names this wide take three rows each, and four take two each.
fn detail_name_width(row: Row) -> Int {
  if row.newly_cut.is_empty() { 15 } else { 11 }
}

// A side's figures come after this many columns, which hold the ▶ if it's selected.
const side_margin = 3

table side_heading(rules: Rules) -> Str {
  :today    => "Today"
  :proposed => "Proposed"
}

table side_phrase(rules: Rules) -> Str {
  :today    => "today"
  :proposed => "under the proposal"
}

table comparison_style(comparison: Comparison) -> Style {
  :worse  => alarm
  :better => Style { color: :green, bold: true }
}

// The widths of the table's columns, and the names for the ends of a link that's too long for its
// own.
data Layout { rule_sets: List<Rules>, link: Size, figures: List<Size>, end_names: List<Text> }

pub fn show(edit page: SurveyPage, scenario: Scenario, names: Names) {
  if not page.survey.is_done() and ui.every("work", 1ms) { page.survey.work() }
  if not page.survey.is_done() { return progress(page.survey) }
  ui.with_size((columns, height) => results(edit page, scenario, names, columns, height))
}

fn progress(survey: Survey) {
  (done, total) = (survey.rows.size, survey.size())
  ui.label(
    "Surveying: {done} of {total} rows are done, and the next is at step {survey.steps().with_commas()}."
  )
  ui.progress_bar(done, total, style: accent)
  ui.spacer()
  ui.styled_text(look.hints([("esc", "stop")]), wraps: false)
}

fn results(edit page: SurveyPage, scenario: Scenario, names: Names, columns: Size, height: Size) {
  layout = Layout.of(page.survey.rows, scenario, names, columns)
  ui.label(summary(page, scenario), style: strong)
  ui.styled_text(layout.side_headings(page.rules), wraps: false)
  ui.label(layout.headings(), style: faint)

  rows = page.survey.rows
  page.row = ui.list("trials", rows.size, page.row, at => {
    selected: Rules? = if at == page.row { page.rules } else { none }
    ui.styled_text(layout.line(scenario, rows[at].value, selected), wraps: false)
  })

  ui.separator()
  details(scenario, names, rows[page.row].value, page.rules, columns, height - min_other_rows)
  ui.styled_text(look.hints(keys), wraps: false)
  if ui.is_pressed(:left) { page.rules = :today }
  if ui.is_pressed(:right) and scenario.proposal is not none { page.rules = :proposed }
}

fn summary(page: SurveyPage, scenario: Scenario) -> Text {
  if scenario.proposal is none {
    return "{(page.survey.size() - 1).with_noun("link", "links")}."
  }

  "Under the proposal, {page.survey.count(:worse)} worse and {page.survey.count(:better)} better."
}

fn cells(figures: Figures) -> List<Text> {
  stuck: Text = if figures.stuck is some(ids) { "{ids.size}" } else { "?" }
  ["{figures.cut.size}", "{figures.detours}", "{figures.lost}", stuck]
}

fn row_name(scenario: Scenario, row: Row) -> Text {
  (id, other) = row.link else return top_name
  story.names(scenario, [id, other], "–")
}

fn padded(text: Str, width: Size) -> Text {
  tui.truncate(text, width) + " ".repeat(max(width - tui.display_width(text), 0))
}

fn Layout.of(rows: [Frozen<Row>], scenario: Scenario, names: Names, columns: Size) -> Layout {
  rule_sets = scenario.rule_sets()
  var figures = headings.map(heading => Size(heading.size)), longest: Size = 0
  for row in rows {
    longest = max(longest, tui.display_width(row_name(scenario, row.value)))
    for rules in rule_sets {
      :settled(found) = row.outcome(rules) else continue
      for at, cell in cells(found) { figures[at] = max(figures[at], cell.size) }
    }
  }

  // A list always keeps a column for its scroll bar.
  side_width = side_margin + figures.sum() + figures.size - 1
  room = max(columns - rule_sets.size * side_width - comparison_width - 1, top_name.size)

  // A link's two ends share its column with the dash.
  end_names = names.fit(names.all_ids(), (room - 1) / 2, _ => longest <= room)
  Layout { rule_sets, link: min(longest, room), figures, end_names }
}

fn Layout.aligned(self, texts: [Text]) -> Text {
  List.filled_by(texts.size, at => texts[at].pad_start(@figures[at])).join(" ")
}

fn Layout.side_width(self) -> Size { @aligned(headings).size }

fn Layout.side_headings(self, selected: Rules) -> List<Run> {
  [span(" ".repeat(@link))] + @rule_sets.map(rules => {
    heading = " ".repeat(side_margin) + padded(side_heading(rules), @side_width())
    span(heading, if rules == selected { accent } else { plain })
  })
}

fn Layout.headings(self) -> Text {
  padded("Link", @link) + (" ".repeat(side_margin) + @aligned(headings)).repeat(@rule_sets.size)
}

fn Layout.line(self, scenario: Scenario, row: Row, selected: Rules?) -> List<Run> {
  var name = row_name(scenario, row)
  if tui.display_width(name) > @link and row.link is some((id, other)) {
    name = "{@end_names[id]}–{@end_names[other]}"
  }

  var runs: List<Run> = [span(padded(name, @link))]
  for rules in @rule_sets {
    runs.push(span(if selected == some(rules) { " ▶ " } else { "   " }))
    runs.push(@side(row.outcome(rules)))
  }

  if row.comparison() is some(comparison) {
    runs.push(span("  {comparison.name}", comparison_style(comparison)))
  }

  runs
}

fn Layout.side(self, outcome: Outcome) -> Run {
  (text, style): (Text, Style) = match outcome {
    :settled(figures) => (@aligned(cells(figures)), plain)
    :untried => (@aligned(["–"]), faint)
    :repeating => ("REPEATING", Style { color: :magenta })
    :undecided => ("UNDECIDED", Style { color: :yellow })
  }

  span(padded(text, @side_width()), style)
}

// Names the selected trial's networks. The names are shortened before any list is cut short.
fn details(scenario: Scenario, names: Names, row: Row, rules: Rules, columns: Size, room: Int) {
  heading = span("{row_name(scenario, row)}, {side_phrase(rules)}", strong)
  fitted = names.fit(names.all_ids(), detail_name_width(row), whole => {
    wrapping.rows_for_each([heading] + findings(row, rules, whole), columns).sum() <= room
  })

  passage = Passage.new([heading] + findings(row, rules, fitted), columns, room)
  ui.column(height: :fixed(max(passage.rows(), min_detail_rows)), () => passage.show())
}

fn findings(row: Row, rules: Rules, names: [Text]) -> List<Run> {
  figures = match row.outcome(rules) {
    :settled(found) => found
    :untried => return [span("It isn't tried, since routing doesn't settle at the start.")]
    :repeating => return [span("Routing repeats, and never settles.")]
    :undecided =>
      return [span("Routing neither settles nor repeats in {run.patience.with_commas()} steps.")]
  }

  stuck = if figures.stuck is some(ids) {
    listed(ids, names)
  } else {
    "unknown, since routing doesn't settle once the link is restored"
  }

  var lines: List<Run> = [span("Cut: {listed(figures.cut, names)}"), span("Stuck: {stuck}")]
  if row.moved is some(ids) { lines.push(span("Moved: {listed(ids, names)}")) }
  if not row.newly_cut.is_empty() {
    lines.push(span("Newly cut: {listed(row.newly_cut, names)}", comparison_style(:worse)))
  }

  lines
}

fn listed(ids: [Id], names: [Text]) -> Text {
  if ids.is_empty() { "none" } else { ids.map(id => names[id][..]).join(", ") }
}
