// The map of what has been recovered, with a line for each generation of each file.
import /share/protocol { Name }
import ./catalog { Catalog, History }
import ./generation { Generation }

// The gaps of a file that's `gone` or `replaced` can no longer be filled.
type State = complete | partial | gone | replaced

fn current_state(history: History) -> State {
  if history.current.is_complete() { :complete } else if history.is_gone { :gone } else { :partial }
}

fn line(name: Name, number: Size, state: State, saved: Generation) -> Text {
  size = saved.version.size
  progress = "{size - saved.gaps.missing_bytes()}/{size}"
  missing = saved.gaps.missing().map(span => " {span.start}-{span.end}").join("")
  "{protocol.name_word(name)} {number} {state.name} {progress}{missing}\n"
}

pub fn text(known: Catalog) -> Text {
  var map = "# name generation state saved/size gaps\n"
  for name in known.files.keys().sorted() {
    history = known.files[name]
    for at, earlier in history.earlier { map.add(line(name, at + 1, :replaced, earlier)) }
    map.add(line(name, history.earlier.size + 1, current_state(history), history.current))
  }

  map
}
