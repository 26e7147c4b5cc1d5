// Chooses how much to ask for at once, from how long the line usually goes without an error.
import json { Json }
import /share/protocol

pub const min_piece_bytes = 32

// The bytes that an exchange takes whatever its size: the command, the frame and the header.
const overhead = 200

// A file's line in a page takes about as long to send as a piece of this size.
const bytes_per_listed_file = 96

// These give the smallest piece and the largest. An estimate beyond them would only be slow to
// come back.
const min_clean_run = 32
const max_clean_run = 10_000_000

const first_clean_run = 4000

type CleanRun = Int where min_clean_run <= it <= max_clean_run

// `clean_run` estimates the bytes between one error and the next. `doubted` is what it was when a
// call was last too short for it, until it has grown back to that.
pub type Sizer { clean_run: CleanRun = first_clean_run, doubted: CleanRun? = none }

pub Sizer is Json

pub fn Sizer.new() -> Sizer { Sizer {} }

// With n bytes of text in a reply, the line's useful share is n / (n + overhead), times the chance
// of no error, exp(-(n + overhead) / clean_run). This is the n at which that's greatest.
fn best_text_size(clean_run: CleanRun) -> Int {
  ((overhead * overhead + 4 * overhead * clean_run).isqrt() - overhead) / 2
}

pub fn Sizer.piece_bytes(self) -> Size {
  claim min_piece_bytes <= result <= protocol.max_piece_bytes

  bytes = best_text_size(@clean_run) * 3 / 4  // Base64 takes four characters for three bytes.
  bytes.clamp(min_piece_bytes, protocol.max_piece_bytes)
}

pub fn Sizer.page_files(self) -> Size {
  claim 1 <= result <= protocol.max_page_files

  (@piece_bytes() / bytes_per_listed_file).clamp(1, protocol.max_page_files)
}

// The estimate settles where what it gains from good bytes matches what it loses from errors.
pub fn Sizer.note_success(edit self, bytes_heard: Size) {
  claim @piece_bytes() >= (old self).piece_bytes()

  @clean_run = min(@clean_run + bytes_heard / 2, max_clean_run)
  if @doubted is some(before) and @clean_run >= before { @doubted = none }
}

pub fn Sizer.note_failure(edit self) {
  claim @piece_bytes() <= (old self).piece_bytes()

  @clean_run = max(@clean_run * 2 / 3, min_clean_run)
}

// A call has ended in mid-command, after answers of this many bytes. Pieces have to shrink for that
// too, but after a good spell it would take many calls to get them down to size. So the second call
// that's too short for two of them has the estimate start over. The first may be bad luck.
pub fn Sizer.note_cut(edit self, bytes_answered: Size) {
  claim @piece_bytes() <= (old self).piece_bytes()

  before = @clean_run
  @note_failure()
  if bytes_answered >= 2 * best_text_size(before) { return }
  if @doubted is none {
    @doubted = before
  } else {
    (@clean_run, @doubted) = (min(@clean_run, first_clean_run), none)
  }
}
