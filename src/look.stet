// How each kind of thing looks, wherever it's drawn.
import extra/tui { Run, Style }
import ./rehearsal { Fate }

pub const plain = Style {}
pub const strong = Style { bold: true }
pub const faint = Style { dim: true }
pub const accent = Style { color: :cyan, bold: true }
pub const alarm = Style { color: :red, bold: true }

pub table fate_style(fate: Fate) -> Style {
  :arrives => Style { color: :green }
  :detour  => Style { color: :yellow }
  :loops   => Style { color: :magenta, bold: true }
  :dropped => Style { color: :red }
}

pub table fate_word(fate: Fate) -> Str {
  :arrives => "ARRIVES"
  :detour  => "DETOUR"
  :loops   => "LOOPS"
  :dropped => "DROPPED"
}

pub fn span(text: Str, style: Style = plain) -> Run { Run { text, style } }

// A line of keys, each with what it does.
pub fn hints(keys: [(Str, Str)]) -> List<Run> {
  keys.flat_map(((key, action)) => [span(key, accent), span(" {action}  ", faint)])
}

pub fn badge(word: Str, style: Style) -> Run {
  span(" {word} ", Style { ..style, bold: true, reverse: true })
}
