// A table of every network's traffic: its fate at each recent instant, for how many steps it was
// lost, and where it goes now.
import extra/term_ui as ui
import extra/tui { Run }
import ./app { App }
import ./look { faint, span }
import ./network { Id }
import ./rehearsal { Cause, Column, Fate, Mark }
import ./short_names { Shortener }
import ./story

// The names can have all but this many of the columns beside the marks. Those hold the counts, the
// borders and the start of each path.
const other_columns = 38
const min_name_room = 16

// The rows that the panel needs besides one for each network.
pub const extra_rows = 5

table glyph(fate: Fate, is_rerouted: Bool) -> Str {
  :loops   | _     => "o"
  :dropped | _     => "·"
  _        | true  => "┃"
  :arrives | false => "━"
  :detour  | false => "≈"
}

table cause_glyph(cause: Cause) -> Str {
  :change(:fail_link(_, _))    => "×"
  :change(:restore_link(_, _)) => "+"
  :change(:favor(_, _))        => "p"
  :change(:hurry(_, _))        => "h"
  :new_rules(_)                => "R"
}

pub fn show(edit app: App, width: Size, height: ui.Length) {
  strip_width = max(width * 2 / 5 - 6, 1)
  recent = copy app.rehearsal.timeline.last_items(strip_width)
  names = Shortener.new(app.scenario().networks.map(each => each.name[..]))
  name_width = min(names.full_width(), max(width - strip_width - other_columns, min_name_room))
  changes = recent.map(column => if column.cause is some(cause) { cause_glyph(cause) } else { " " })
  axis = changes.join("")
  columns = [
    ui.TableColumn { title: "", width: :fixed(name_width) },
    ui.TableColumn { title: axis, width: :fixed(strip_width) },
    ui.TableColumn { title: "Loop", width: :fixed(4), align: :right },
    ui.TableColumn { title: "Drop", width: :fixed(4), align: :right },
    ui.TableColumn { title: "Goes by" },
  ]

  ui.panel(
    "Traffic to {app.scenario().name(app.scenario().origin)}, step by step",
    height: height,
    () => {
      count = app.scenario().networks.size
      selected = ui.table_list(
        "traffic",
        columns,
        count,
        app.selected,
        takes_focus: false,
        (id, column) => { cell(app, names, name_width, recent, id, column) },
      )
      app.select(selected)
      ui.label(usual_path(app))
      ui.styled_text(legend(), wraps: false)
    },
  )
}

fn cell(
  app: App,
  names: Shortener,
  name_width: Int,
  recent: [Frozen<Column>],
  id: Id,
  column: Size,
) {
  match column {
    0 => ui.label(names.fit(id, name_width) else panic("a number fits"))
    1 => ui.styled_text(recent.map(each => mark_span(each.marks[id])), wraps: false)
    2 => loss_label(app.rehearsal.losses(id).looped, :loops)
    3 => loss_label(app.rehearsal.losses(id).dropped, :dropped)
    else => ui.label(
      story.names(app.scenario(), app.rehearsal.traces[id].hops[1..], " "),
      style: look.fate_style(app.rehearsal.fate(id)),
    )
  }
}

fn mark_span(mark: Mark) -> Run {
  span(glyph(mark.fate, mark.is_rerouted), look.fate_style(mark.fate))
}

fn loss_label(steps: Size, fate: Fate) {
  text = if steps < 10_000 { "{steps}" } else { "{steps / 1000}k" }
  ui.label(text, style: if steps == 0 { faint } else { look.fate_style(fate) }, align: :right)
}

fn usual_path(app: App) -> Text {
  if app.rehearsal.act.usual is :unsettled {
    return "No usual paths: routing wouldn't have settled."
  }

  hops = app.rehearsal.usual_hops(app.selected) else return " "
  "Usually {story.names(app.scenario(), hops, " → ")}"
}

fn legend() -> List<Run> {
  entries: List<(Fate, Bool, Str)> = [
    (:arrives, false, "arrives"),
    (:arrives, true, "changes path"),
    (:detour, false, "detour"),
    (:loops, false, "loops"),
    (:dropped, false, "dropped"),
  ]
  entries.flat_map(((fate, is_rerouted, meaning)) => {
    [mark_span(Mark { fate, is_rerouted }), span(" {meaning}  ", faint)]
  })
}
