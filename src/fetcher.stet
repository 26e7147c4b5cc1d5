// Decides what to ask the station next, and saves what it answers.
import /share/protocol { Name, Reply, Request, Status }
import ./ask { Ask }
import ./journal { Journal }
import ./listing { Listing }
import ./output
import ./sizer { Sizer }

pub type Step = list(Request) | read(Ask)

// `set_aside` has the files that this run has given up on.
pub unique type Fetcher {
  folder: Path,
  log: Journal,
  sizer: Sizer,
  listing: Listing,
  set_aside: Set<Name> = Set(),
  pub readonly bytes_saved: Size = 0,
}

pub fn Fetcher.open(folder: Path) -> Fetcher {
  var fetcher = Fetcher {
    folder,
    log: Journal.open(folder),
    sizer: Sizer.new(),
    listing: Listing.new(),
  }

  fetcher.update_output()  // The last run may have ended before it could.
  fetcher
}

pub fn Fetcher.update_output(edit self) { output.update(@folder, edit @log) }

// Whether every file that the station was last seen to have has been delivered.
pub fn Fetcher.has_everything(self) -> Bool { @next_step() is none and @set_aside.is_empty() }

pub fn Step.request(self) -> Request {
  match self {
    :list(request) => request
    :read(asked) => asked.request()
  }
}

// Returns none when there's nothing left to ask.
pub fn Fetcher.next_step(self) -> Step? {
  if not @listing.is_finished { return :list(@listing.request(@sizer.page_files())) }
  :read(try ask.newest(@log.catalog, @set_aside, @sizer.piece_bytes()))
}

// Returns whether the reply answered the step. One that didn't counts as an error on the line.
pub fn Fetcher.take_reply(edit self, step: Step, reply: Reply?, bytes_heard: Size) -> Bool {
  is_answer = reply is some(intact) and match step {
    :list(_) => @take_page(intact)
    :read(asked) => @take_piece(asked, intact)
  }

  if is_answer { @sizer.note_success(bytes_heard) } else { @sizer.note_failure() }
  is_answer
}

fn Fetcher.take_page(edit self, reply: Reply) -> Bool {
  :page(page) = reply else return false
  if not @listing.advance(page) { return false }

  var seen = List<Status>()
  for file in page.files {
    match file {
      :unreadable(name) => @give_up_on(name, "the station can't read it")
      :file(entry) => if not @log.catalog.files.has(entry.name) {
        seen.push(Status { entry, prefix: entry.version })
      }
    }
  }

  @log.note_seen(seen)
  for status in seen { @finish(status.entry.name) }  // An empty file is complete already.
  true
}

fn Fetcher.take_piece(edit self, asked: Ask, reply: Reply) -> Bool {
  match reply {
    :piece(piece) => {
      @log.keep(asked.check(piece) else return false)
      @bytes_saved += piece.bytes.size
      @finish(asked.name)
    }
    :unreadable(name) if name == asked.name => @give_up_on(name, "the station can't read it")
    else => return false
  }

  true
}

// Noise can hardly get past both a frame's checksum and a piece's, so a file that fails its check
// points to a fault that a second try would only repeat.
fn Fetcher.finish(edit self, name: Name) {
  if output.finish(@folder, edit @log, name) is :failed_check { @set_aside.add(name) }
}

fn Fetcher.give_up_on(edit self, name: Name, reason: LogLine) {
  if @set_aside.add(name) {
    Log.line("fieldfetch: {name} is left for the next run: {reason}")
  }
}
