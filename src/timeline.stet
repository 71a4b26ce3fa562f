// A table of every network's traffic: its fate at each recent instant, for how many steps it was
// lost, and where it goes now.
import extra/term_ui as ui
import extra/tui { Run }
import ./app { App }
import ./look { faint, span }
import ./network { Id }
import ./rehearsal { Cause, Column, Fate, Mark }
import ./story

const max_name_width = 16

// The rows that the panel needs besides one for each network.
pub const extra_rows = 5

table glyph(fate: Fate, is_rerouted: Bool) -> Str {
  :loops   | _     => "o"
  :dropped | _     => "·"
  _        | true  => "┃"
  :arrives | false => "━"
  :detour  | false => "≈"
}

table cause_glyph(cause: Cause) -> Str {
  :change(:fail_link(_, _))    => "×"
  :change(:restore_link(_, _)) => "+"
  :change(:favor(_, _))        => "p"
  :change(:hurry(_, _))        => "h"
  :new_rules(_)                => "R"
}

pub fn show(edit app: App, width: Size, height: ui.Length) {
  strip_width = max(width * 2 / 5 - 6, 1)
  recent = copy app.rehearsal.timeline.last_items(strip_width)
  name_width = app.scenario().networks.map(each => tui.display_width(each.name)).max() else 0
  changes = recent.map(column => if column.cause is some(cause) { cause_glyph(cause) } else { " " })
  axis = changes.join("")
  columns = [
    ui.TableColumn { title: "", width: :fixed(min(name_width, max_name_width)) },
    ui.TableColumn { title: axis, width: :fixed(strip_width) },
    ui.TableColumn { title: "Loop", width: :fixed(4), align: :right },
    ui.TableColumn { title: "Drop", width: :fixed(4), align: :right },
    ui.TableColumn { title: "Goes by" },
  ]

  ui.panel(
    "Traffic to {app.scenario().name(app.scenario().origin)}, step by step",
    height: height,
    () => {
      count = app.scenario().networks.size
      selected = ui.table_list(
        "traffic",
        columns,
        count,
        app.selected,
        takes_focus: false,
        (id, column) => { cell(app, recent, id, column) },
      )
      app.select(selected)
      ui.label(usual_path(app))
      ui.styled_text(legend(), wraps: false)
    },
  )
}

fn cell(app: App, recent: [Frozen<Column>], id: Id, column: Size) {
  match column {
    0 => ui.label(app.scenario().name(id))
    1 => ui.styled_text(recent.map(each => mark_span(each.marks[id])), wraps: false)
    2 => loss_label(app.rehearsal.losses(id).looped, :loops)
    3 => loss_label(app.rehearsal.losses(id).dropped, :dropped)
    else => ui.label(
      story.names(app.scenario(), app.rehearsal.traces[id].hops[1..], " "),
      style: look.fate_style(app.rehearsal.fate(id)),
    )
  }
}

fn mark_span(mark: Mark) -> Run {
  span(glyph(mark.fate, mark.is_rerouted), look.fate_style(mark.fate))
}

fn loss_label(steps: Size, fate: Fate) {
  text = if steps < 10_000 { "{steps}" } else { "{steps / 1000}k" }
  ui.label(text, style: if steps == 0 { faint } else { look.fate_style(fate) }, align: :right)
}

fn usual_path(app: App) -> Text {
  if app.rehearsal.act.usual is :unsettled {
    return "No usual paths: routing wouldn't have settled."
  }

  hops = app.rehearsal.usual_hops(app.selected) else return " "
  "Usually {story.names(app.scenario(), hops, " → ")}"
}

fn legend() -> List<Run> {
  entries: List<(Fate, Bool, Str)> = [
    (:arrives, false, "arrives"),
    (:arrives, true, "changes path"),
    (:detour, false, "detour"),
    (:loops, false, "loops"),
    (:dropped, false, "dropped"),
  ]
  entries.flat_map(((fate, is_rerouted, meaning)) => {
    [mark_span(Mark { fate, is_rerouted }), span(" {meaning}  ", faint)]
  })
}
