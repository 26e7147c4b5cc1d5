// Reads what a run did from its standard error.
import server/scenarios { CommandResult }

// A command that a run sent, and whether it got a good reply.
pub data Exchange { command: Text, is_answered: Bool }

pub data Read { name: Text, offset: Int, length: Int, is_answered: Bool }

pub fn number_in(word: Str) -> Int { word.to_int() else panic("the command has a number there") }

// Only a run with -v shows its commands, so the helpers that go by this need one too.
pub fn exchanges(run: CommandResult) -> List<Exchange> {
  run.stderr.lines().filter_map(text => {
    (command, outcome) = text.cut_text(": ")
    if command == "fieldfetch" { return none }
    Exchange { command, is_answered: outcome == "ok" }
  })
}

// The commands that got a good reply, of those that start that way.
pub fn answered(run: CommandResult, start: Str) -> List<Text> {
  exchanges(run)
    .filter(sent => sent.is_answered and sent.command.starts_with(start))
    .map(sent => sent.command)
}

pub fn reads(run: CommandResult) -> List<Read> {
  exchanges(run).filter_map(sent => {
    ["read", name, offset, length, ..] = sent.command.words().list() else return none
    Read {
      name,
      offset: number_in(offset),
      length: number_in(length),
      is_answered: sent.is_answered,
    }
  })
}

// The bytes that a run's reads asked for, whether or not they came.
pub fn bytes_asked(run: CommandResult) -> Int { reads(run).sum(it => it.length) }

// Whether a run sent a `read` or a `stat` of the file.
pub fn asks_about(run: CommandResult, name: Str) -> Bool {
  exchanges(run)
    .any(sent => sent.command.words().list() is ["read" | "stat", file, ..] and file == name)
}

// How many listings a run began.
pub fn listings(run: CommandResult) -> Int {
  answered(run, "ls").count(text => text.words().count() == 2)
}

// The bytes that a run's calls saved from the line.
pub fn saves(run: CommandResult) -> Int {
  run.stderr.lines().sum(text => {
    if text.words().list() is [_, "call", _, "saved", count, ..] { number_in(count) } else { 0 }
  })
}

// The count in a run's last line, but for those about patterns. One that reused nothing has none.
pub fn reused(run: CommandResult) -> Int {
  if not run.stderr.contains("reused") { return 0 }
  last = run.stderr.lines().last_where(text => not text.starts_with("fieldfetch: no file matches "))
    else ""
  count = number_in(last.trim_prefix("fieldfetch: reused ").trim_suffix(" bytes"))
  expect count > 0
  count
}

// The exit code, the bytes from the line and the bytes that were reused.
pub fn totals(run: CommandResult) -> (Int, Int, Int) { (run.exit_code, saves(run), reused(run)) }
