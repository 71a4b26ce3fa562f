// The wording of the three lines that say how a rehearsal stands: its title, its verdict and where
// the probe's traffic goes.
import extra/term_ui as ui
import extra/tui { Run, Style }
import ./app { App }
import ./look { accent, badge, span, strong }
import ./story
import ./wrapping

// At 80 by 24 the probe's line can have four rows, which is enough for a dozen names of this width.
const probe_name_width = 15

pub fn title_line(app: App) {
  ui.row(gap: 2, () => {
    ui.label(app.scenario().title, style: strong, width: :fill)
    if app.rules_title() is some(title) {
      ui.label(title, style: accent, width: :fixed(tui.display_width(title)))
    }

    if app.rehearsal.next_planned() is some(change) {
      plan = story.change_text(app.scenario(), change)
      ui.styled_text([span("n", accent), span(" next: {plan}")], wraps: false)
    }
  })
}

pub fn verdict_line(app: App) -> List<Run> {
  run = app.rehearsal.act.run
  (word, style, detail): (Str, Style, Text) = match run.verdict {
    :running => (if app.is_playing { "PLAYING" } else { "RUNNING" }, accent, "")
    :settled => ("SETTLED", Style { color: :green }, "No message is left.")
    :repeating(step) => (
      "REPEATING",
      Style { color: :magenta },
      "The entire state is as it was {(run.steps() - step).with_commas()} steps ago.",
    )
    :undecided => (
      "UNDECIDED",
      Style { color: :yellow },
      "No repeat in {run.steps().with_commas()} steps. Enter tries more.",
    )
  }

  [badge(word, style), span(" Step {app.rehearsal.steps().with_commas()}. ", strong), span(detail)]
}

// It shortens its names if whole ones would take more than `room` rows.
pub fn probe_line(app: App, columns: Size, room: Int) -> List<Run> {
  hops = app.names.fit(app.rehearsal.traces[app.probe].hops, probe_name_width, whole => {
    wrapping.rows_for(probe_runs(app, whole), columns) <= room
  })

  probe_runs(app, hops)
}

fn probe_runs(app: App, hops: [Text]) -> List<Run> {
  fate = app.rehearsal.fate(app.probe)
  style = look.fate_style(fate)
  path = hops.join(" → ")
  remark: Text = match fate {
    :loops => " → …"
    :dropped => ", which has no route"
    :arrives | :detour => ""
  }

  [span("Probe ", strong), badge(look.fate_word(fate), style), span(" {path}{remark}", style)]
}
