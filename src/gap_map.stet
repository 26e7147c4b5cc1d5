// The map of what has been recovered, with a line for each generation of each file. There's also
// one for each file that the station has never been able to read, and for each change that was
// listed and hasn't been looked into.
import /share/protocol { Name, Version }
import ./catalog { Catalog, History }
import ./gaps { Span }
import ./generation { Generation }

const header: Str = "# name generation state saved/size gaps\n"

// The gaps of a file that's `gone` or `replaced` can no longer be filled.
type State = complete | partial | gone | replaced

fn current_state(history: History) -> State {
  claim (result is :complete)
    == every position in 0..history.current.version.size { history.current.has(position) }

  if history.current.is_complete() { :complete } else if history.is_gone { :gone } else { :partial }
}

fn ranges(spans: [Span]) -> Text {
  claim result == spans.flat_map(span => " {span.start}-{span.end}".bytes)

  var words = ""
  for span in spans { words.add(" {span.start}-{span.end}") }
  words
}

fn line(name: Name, number: Size, state: State, saved: Generation) -> Text {
  spec saved_bytes = saved.version.size - saved.gaps.missing_bytes()
  claim result
    == "{protocol.name_word(name)} {number} {state.name} {saved_bytes}/{saved.version.size}".bytes
      + ranges(saved.gaps.missing()).bytes
      + "\n".bytes

  // Those ranges have just the bytes that no saved piece has.
  claim every position: Int {
    gaps.is_in_any(saved.gaps.missing(), position)
      == (0 <= position < saved.version.size and not saved.has(position))
  }

  size = saved.version.size
  progress = "{size - saved.gaps.missing_bytes()}/{size}"
  "{protocol.name_word(name)} {number} {state.name} {progress}{ranges(saved.gaps.missing())}\n"
}

fn lines(name: Name, history: History) -> Text {
  claim result
    == range_list(0, history.earlier.size)
        .flat_map(at => line(name, at + 1, :replaced, history.earlier[at]).bytes)
      + line(name, history.earlier.size + 1, current_state(history), history.current).bytes

  var rows = ""
  for at, earlier in history.earlier { rows.add(line(name, at + 1, :replaced, earlier)) }
  rows.add(line(name, history.earlier.size + 1, current_state(history), history.current))
  rows
}

// Only the station could say whether any of the saved bytes are part of such contents.
fn change_line(name: Name, state: Str, listed: Version) -> Text {
  "{protocol.name_word(name)} 0 {state} ?/{listed.size}\n"
}

fn change_lines(name: Name, history: History) -> Text {
  claim result
    == history.missed.flat_map(version => change_line(name, "missed", version).bytes)
      + if history.changed_to is some(entry) {
        change_line(name, "changed", entry.version).bytes
      } else {
        []
      }

  var rows = ""
  for version in history.missed { rows.add(change_line(name, "missed", version)) }
  if history.changed_to is some(entry) { rows.add(change_line(name, "changed", entry.version)) }
  rows
}

fn file_lines(name: Name, known: Catalog) -> Text {
  claim result
    == if known.files.get(name) is some(history) {
      lines(name, history).bytes + change_lines(name, history).bytes
    } else {
      "{protocol.name_word(name)} 0 unreadable 0/?\n".bytes
    }

  history = known.files.get(name) else return "{protocol.name_word(name)} 0 unreadable 0/?\n"
  lines(name, history) + change_lines(name, history)
}

pub fn text(known: Catalog) -> Text {
  claim result
    == header.bytes + (known.files.keys() + known.unreadable.keys()).sorted()
      .flat_map(name => file_lines(name, known).bytes)

  var map: Text = header
  for name in (known.files.keys() + known.unreadable.keys()).sorted() {
    map.add(file_lines(name, known))
  }

  map
}
