// Fits the networks' names to the room that each has, so that they can still be told apart.
import unicode
import extra/tui { Frame, Style }
import ./network { Id }

// A scenario's names. They're shortened only on request, so that a long list only pays for those
// that are in sight.
pub type Names { whole: List<Text>, drawn: List<Text> }

pub fn Names.new(take whole: List<Text>) -> Names {
  Names { drawn: whole.map(name => as_drawn(name)), whole }
}

pub fn Names.all_ids(self) -> List<Id> { List.filled_by(@whole.size, id => Id(id)) }

// Returns these networks' whole names if `fits` accepts them, and otherwise their labels of this
// width. If that has no room for one of them, they all stay whole, and the screen cuts them off.
pub fn Names.fit(self, ids: [Id], width: Int, fits: fn([Text]) -> Bool) -> List<Text> {
  whole = ids.map(id => copy @whole[id])
  if fits(whole) { return whole }

  var labels = List<Text>()
  for id in ids { labels.push(@label(id, width) else return whole) }
  labels
}

// Returns a different text for each network, which is as much of its name as fits. Where no part
// that fits would tell it from the others, it's given its number. The result is none if there's no
// room even for that.
pub fn Names.label(self, id: Id, width: Int) -> Text? {
  telling_part(@drawn, id, width) else numbered(@drawn[id], id + 1, width)
}

// In this width, every label is a whole name, with its number if it needs one.
pub fn Names.full_width(self) -> Size {
  longest = @drawn.map(name => tui.display_width(name)).max() else 0
  are_distinct = Set.of(@drawn).size == @drawn.size and not @drawn.has("")
  if are_distinct { longest } else { longest + "#{@drawn.size}".size }
}

// Different names can look the same, since a frame leaves out or replaces some characters.
fn as_drawn(name: Str) -> Text {
  var frame = Frame.new((tui.display_width(name), 1))
  frame.put(0, 0, name, Style {})
  unicode.nfc(unicode.trim(frame.text()))
}

// No name has a #, since that begins a comment.
fn numbered(name: Str, number: Size, width: Int) -> Text? {
  tag = "#{number}"
  tui.truncate(name, try Size.of(width - tag.size)) + tag
}

// Returns the whole name, its start, its end, or else the places where it differs from the others.
fn telling_part(names: [Text], at: Size, width: Int) -> Text? {
  name = names[at]
  if name.is_empty() or names.count(each => each == name) > 1 { return none }
  if tui.display_width(name) <= width { return name }

  letters = unicode.graphemes(name).list()
  for size in reverse 1..width {
    start = excerpt(letters, [0], size)
    if is_telling(start, names, width) { return start }
  }

  for size in reverse 1..min(width, letters.size) {
    end = excerpt(letters, [letters.size - size], size)
    if is_telling(end, names, width) { return end }
  }

  // The later differences are from the names that are most alike, and often do for the rest too.
  differences = names.filter(other => other != name).map(other => first_difference(letters, other))
  forks = Set.of(differences).keys().sorted()
  for count in 1..=forks.size {
    for size in reverse 1..width {
      // It keeps the letters from each fork onward, or else those that lead up to it.
      for lead in [0, size - 1] {
        middle = excerpt(letters, forks.last_items(count).map(fork => fork - lead), size)
        if is_telling(middle, names, width) { return middle }
      }
    }
  }

  none
}

// If the other name only goes on for longer, it's where this one ends that tells them apart.
fn first_difference(letters: [Str], other: Str) -> Size {
  var rest = other
  for at, letter in letters { rest = rest.strip_prefix(letter) else return at }
  letters.size - 1
}

// Keeps `size` letters from each of these positions, with a … for each stretch that's left out.
fn excerpt(letters: [Str], starts: [Int], size: Int) -> Text {
  var text = ""
  for at, letter in letters {
    if starts.any(start => start <= at < start + size) {
      text.add(letter)
    } else if not text.ends_with("…") {
      text.add("…")
    }
  }

  text
}

// An excerpt always matches its own name, so it has to match no other.
fn is_telling(text: Str, names: [Text], width: Int) -> Bool {
  parts = text.split_text("…")
  tui.display_width(text) <= width and names.count(name => matches(parts, name)) == 1
}

// Whether a name is these parts, with anything at all between them.
fn matches(parts: [Str], name: Str) -> Bool {
  var rest = name.strip_prefix(parts[0]) else return false
  if parts.size == 1 { return rest.is_empty() }
  for part in parts[1..parts.size - 1] {
    if not part.is_empty() { rest = rest.cut_text(part).1 else return false }
  }

  rest.ends_with(parts[parts.size - 1])
}
