import system { FakeDisk }
import /share/protocol { Page }
import ./samples { piece_of, status_of }

with Fs, Disk, FileInfo, FileControl = FakeDisk.new()

fn Fetcher.answer(edit self, reply: Reply) -> Bool {
  @take_reply(@next_step() else panic("there's something to ask"), reply, 0)
}

fn page_with(contents: Str) -> Reply {
  :page(Page { after: none, files: [:file(status_of("a", contents).entry)], has_more: false })
}

// Noise can turn a command into another, whose answer then comes in an intact frame.
test "a status for another file or another prefix isn't taken for a change" {
  var work = Fetcher.open("out")
  expect work.answer(page_with("abcd")) and work.answer(:piece(piece_of("a", "abcd", 0, 4)))
  work.begin_call()
  expect work.answer(page_with("abcdef")) and work.next_step() == :stat("a", 4)

  stray = each(
    Reply.status(status_of("q", "abcdef", 4)),
    :status(status_of("a", "abcdef", 5)),
    :missing("q"),
    :unreadable("q"),
  )
  expect not work.answer(stray) and work.log.catalog.files.keys() == ["a"]

  expect work.answer(:status(status_of("a", "abcdef", 4)))
  expect work.next_step() is some(step) and step.request() == :read("a", 4, 2, 6)
}
