import random

fn line_bytes(piece_bytes: Int) -> Int { piece_bytes * 4 / 3 + 200 }

fn chance_of_success(piece_bytes: Int, error_rate: F64) -> F64 {
  (1.0 - error_rate).pow(F64(line_bytes(piece_bytes)))
}

// The share of the line that's useful data, with the best size that never changes.
fn best_fixed_share(error_rate: F64) -> F64 {
  var best = 0.0
  for size in 1..=32_768 by 7 {
    best = max(best, F64(size) * chance_of_success(size, error_rate) / F64(line_bytes(size)))
  }

  best
}

// The same share with the sizer's choices, over some exchanges.
fn Sizer.useful_share(edit self, error_rate: F64, exchanges: Int) -> F64 {
  var rng = random.new(1), useful = 0, total = 0
  for _ in 0..exchanges {
    size = @piece_bytes()
    total += line_bytes(size)
    if rng.chance(chance_of_success(size, error_rate)) {
      useful += size
      @note_success(line_bytes(size))
    } else {
      @note_failure()
    }
  }

  F64(useful) / F64(total)
}

test "it does nearly as well as the best fixed size, at any error rate" {
  error_rate = each(0.0, 0.00001, 0.0001, 0.001, 0.003, 0.01)
  var sizer = Sizer.new()
  expect sizer.useful_share(error_rate, 5000) >= 0.9 * best_fixed_share(error_rate)
}

test "it follows a line that turns bad, and then recovers" {
  var sizer = Sizer.new()
  _ = sizer.useful_share(0.0, 1000)
  expect sizer.piece_bytes() == 32_768 and sizer.page_files() == 256
  _ = sizer.useful_share(0.005, 30)
  expect sizer.piece_bytes() < 256
  _ = sizer.useful_share(0.0, 100)
  expect sizer.piece_bytes() > 2048
}

test "it ends at the smallest size on a hopeless line" {
  var sizer = Sizer.new()
  _ = sizer.useful_share(1.0, 30)
  expect sizer.piece_bytes() == 32 and sizer.page_files() == 1
}

test "a long call that's cut counts as one error, and so does one short call after each good spell" {
  var cut = Sizer.new(), failed = Sizer.new()
  for _ in 0..2 {
    cut.note_success(20_000_000)
    failed.note_success(20_000_000)
    for bytes_answered in [100_000, 100_000, 0, 100_000, 100_000] {
      cut.note_cut(bytes_answered)
      failed.note_failure()
      expect cut.piece_bytes() == failed.piece_bytes()
    }
  }
}

test "a second short call ends a good spell, though a longer one came between" {
  var sizer = Sizer.new()
  sizer.note_success(20_000_000)
  for bytes_answered in [300, 100_000, 300] {
    sizer.note_success(bytes_answered)
    sizer.note_cut(bytes_answered)
  }

  expect sizer.piece_bytes() <= Sizer.new().piece_bytes()
}
