# fieldfetch

When a field logger's usual upload fails, `fieldfetch` recovers its data files through its text
console alone. It runs a dialing program of yours on a pseudo-terminal, logs in, and asks for the
newest missing data first. It checks each piece, sizes pieces to the line's error rate, redials
after a hang-up, and notices files that have grown or been replaced. You get verified files, and a
map of what's still missing. It comes with `station`, a simulated logger to run it against.

## Try it

    stet build -o tmp/fieldfetch
    stet build src/station/main.stet -o tmp/station

    mkdir -p data/logger
    head -c 40000 /dev/urandom > data/logger/quake.dat
    export STATION_PASSWORD=lava

    # One call, which is cut short.
    tmp/fieldfetch fetch data/recovered --max-calls 1 -- \
      tmp/station data/logger --password lava --hang-up-after 20000
    tmp/fieldfetch map data/recovered

    # The rest, over a line that damages one byte in a thousand and keeps hanging up.
    tmp/fieldfetch fetch data/recovered --timeout 200ms --redial-wait 0s -- \
      tmp/station data/logger --password lava --noise 0.001 --hang-up-after 20000
    cmp data/logger/quake.dat data/recovered/files/quake.dat

The first fetch exits with 1, and the map shows that only the end of the file is saved. The second
prints `delivered quake.dat (40,000 bytes)` and exits with 0.

## Where the files land

The first operand of `fetch` is the output folder, which is `data/recovered` above.

| In the output folder | What it is |
|-|-|
| `files/NAME` | The latest copy that had no gaps and matched the station's SHA-256 |
| `earlier/NAME/1`, `2`, … | What was in `files/NAME` before a different file took its place |
| `partial/NAME/gen1.START-END` | Each unbroken stretch of a generation that still has gaps |
| `gaps.txt` | The map, as of the end of the last call. `fieldfetch map` prints it as of now |
| `fieldfetch.journal` | Every piece that was kept or reused. Resuming needs it |
| `fieldfetch.bookmark` | The last call's place in the listing, and its piece size. It only saves time |

The journal takes a third more room than the data, and checking a file takes up to twice its size in
memory.

## Running a fetch

What follows `--` is run once for each call, so it can be any program that connects its terminal to
the station's console. The fetcher logs in as `--user` (`field` by default), with the password in
`STATION_PASSWORD`. `-v` shows each command and what came of it, and `--help` lists the options.

| Exit code | What it means |
|-|-|
| 0 | Every file that the station listed is delivered, or with `--only` every chosen one |
| 1 | Some files aren't delivered yet, or may not have been listed |
| 2 | The run couldn't start |
| 3 | The output folder couldn't be read or written |

Exit 0 can still miss some files, as [Limits](#limits) explains. After exit 1, run it again to
resume. It carries on where it stopped, so runs of one short call each do add up. If calls turn
short after a good spell, the large pieces that it was using cost two calls at most.

A call is hung up once `--max-idle-time` (10m by default) has passed since the dial or the last good
reply, whatever bytes arrive. So a line that's so slow that one reply takes longer is cut too. On a
clean line a reply can grow to 45 KB, which takes 47 s at 9600 baud, and over 10m below 750 baud.

Output that isn't being read, as under a pager, waits in memory while the calls go on, and the run
ends once it has been read. The dialing program writes to standard error directly. If that holds it
up, its call is hung up like any other that has gone quiet.

## Reading the map

The map has a line for each *generation* of a file. A file that grows stays in its generation, and
one that's replaced starts the next.

    # name generation state saved/size gaps
    quake.dat 1 replaced 1200/5000 0-3800
    quake.dat 2 partial 13500/40000 0-26500
    tilt%20log 1 complete 4096/4096
    tilt%20log 0 missed ?/6000
    tilt%20log 0 changed ?/4500
    wind.dat 0 unreadable 0/?

A range leaves out its end, and names are percent-encoded. The gaps of a generation that's
`replaced`, or `gone` from the station, can't be filled. A file that the station lists but has never
been able to read is `unreadable`, until it has been read or has gone.

A `changed` line gives the size of new contents that a listing has shown, until a `stat` tells how
much of them is saved. If the file is next seen to be gone, or shorter than that, the line becomes
`missed`, and stays unless those very contents come back under that name. It doesn't affect the exit
code. **A file that's next seen at that size or more leaves no `missed` line,** even if it was
replaced in between, and what was listed is lost.

## Fetching only some files

    tmp/fieldfetch fetch data/urgent --only '*.dat' --only 'tilt log' -- \
      tmp/station data/logger --password lava

A file is *chosen* if any pattern matches its whole name, as the station has it and not
percent-encoded. `*` matches any run of characters, or none. Every other character matches only
itself, and case counts. An empty pattern exits with 2 before dialing. Write one that starts with a
dash as `--only=-x*`. The choice isn't remembered.

**Put patterns in quotes.** If the shell expands one into `--only a.dat b.dat`, then `b.dat` is
taken for the dialing program.

Other files are listed and are on the map, but get no `read` and no question about their start, and
needn't be delivered for exit 0. One that's listed as longer gets one `stat`, to tell whether it has
grown or been replaced. One that's empty, or that bytes we already have complete, is still
delivered. They can affect the exit code [through the listing](#when-the-files-are-listed-again).

A run that has made a whole listing ends with `fieldfetch: no file matches PATTERN` for each pattern
that matched no name in it. That doesn't affect the exit code.

## Reusing what you already have

    tmp/fieldfetch fetch data/again --have data/recovered/files -- \
      tmp/station data/logger --password lava

`--have ARCHIVE` names a folder of copies, at any depth, which may be stale, cut short or damaged.
It's never changed, links inside it aren't followed, and a copy is read only if its name or size
fits a file with gaps. If it isn't a readable folder, or it and the output folder are the same or
one is inside the other, `fetch` exits with 2 before dialing.

- A copy with a file's size and SHA-256 completes it, whatever its name, with no further command.
- A shorter copy with the same name gives the file's start, if the station confirms it. That takes
  one `stat`, when the file's turn comes. The longest is tried first, and a no is remembered.

Renamed files are recognized with or without an archive:

- A file with the size and SHA-256 of a generation on the map takes that one's saved bytes.
- When a listing shows that a file was replaced, each other file that's new or replaced in that
  listing is asked whether it begins with the old one, and takes its saved bytes if so. This is
  [a guess](#the-guess-at-a-renamed-file), which can miss.

Reused bytes fill only gaps, and are saved progress like any other, so they outlast the archive.
`call N saved X bytes` doesn't count them: a run that reused any ends with `reused X bytes`, before
any `no file matches`. A file that fails its final check is fetched again from the line alone, after
the others.

Each run hashes anew the copies that fit. If years of files have the same size as one that's
missing, that's all of them: 60,000 copies of 20 KB took 2 s from the disk's cache. A call that
this keeps past `--max-idle-time` is hung up, and the work goes on without it.

## Limits

**What exit 0 can still miss.** It goes by the run's last listing, so run it again to be sure of:

- A file that was added, grew or was replaced after its page was listed, unless a reply showed that.
  The last call lists the files again, unless it finishes the second cut listing in a row. Then even
  a file that was added before that call can be missed, and isn't on the map.
- The new name of a file that counts as [rewritten in place](#when-the-files-are-listed-again), if
  it was really renamed just then.
- A file that's renamed in mid-listing, to a name that the listing has passed, if it was never
  listed under its old name. Or any that's renamed while the station is making the first page.
- Whatever the station doesn't list. An empty folder, as when a card isn't mounted, or data in a
  subfolder gives exit 0 with no warning, and unfinished files are marked `gone`.

**Time on the line:**

- A file that grows faster than the calls carry it holds up older ones, and the run doesn't end. So
  do new files that come as fast. Use `--max-calls` or `--only`.
- A status file that keeps being replaced can use up a run's four extra listings, and give exit 1,
  if each of them shows a new name. So can a chosen one, if every call is cut between a listing and
  that file's delivery.
- Two status files that take turns, each replaced in every other listing, never count as rewritten
  in place. They can give exit 1 even if neither is chosen.
- A file that the station can't hash within `--timeout` blocks the listing, even if it isn't chosen.
- A run first finishes the last one's listing and some of its data, which can delay a new file.
- On a console that prints status lines, one damaged reply can stall a call for `--max-idle-time`.
- Noise can change a name on its way, so that the station sends a piece of a file that isn't chosen.
  That piece isn't kept.
- Each size of shorter copy under a file's name costs a `stat`. Hundreds of old copies of a rotated
  file can cost more than they save.

**Real equipment and files:**

- It never logs out, so a console that misses the hang-up stays open to the next caller.
- A wrong password is tried 30 times by default, which could lock the account. Enter is pressed
  during a silent dial, which stops some modems.
- A journal that's been cut short gives no warning. An older copy may then be delivered again, with
  the newer one moved to `earlier/`.
- A full or closed standard output turns exit 0 into 101. If its reader goes, as with `| head`, the
  run hangs up and ends with 141.

## When the files are listed again

A run exits with 0 only if it has itself listed all of the station's files, from the first to the
last. So runs that are too short for a whole listing still exit with 1 after everything has arrived.
A listing takes about 100 bytes a file, and comes after the rest of any that the last run began, so
runs that are only just long enough for one may keep exiting with 1 too. Allow one run more calls.

A file that has gone or been replaced may have a new name. So a run that finds one lists the files
again before it ends, unless its listing's first page already showed the change. If four such
listings aren't enough, as when a file is rotated all the time, it says so and exits with 1.

The exception is a file that's *rewritten in place*, like a status file. Chosen or not, it counts as
that until the next listing begins, if all of these hold:

- This listing shows new contents for it, and they prove to be a replacement, whatever their size.
- The run also found it replaced between the starts of its previous listing and of this one.
- This whole listing shows no name that the previous one lacked.

Replacements of such a file call for no further listing, though it does call for one if it goes. If
it's chosen, it still has to be delivered for exit 0. Only the run's own listings count, so a status
file that isn't on the first page costs each run a second listing.

A file that isn't chosen calls for another listing as a chosen one does, if it goes or is replaced
without counting as rewritten in place. The run then exits with 1 if its calls run out first, or if
four extra listings aren't enough. It also does if they run out before the `stat`s of such files are
answered, or if one that's slow to hash blocks the listing.

## The guess at a renamed file

Where the guess doesn't reach, a file that grew and was renamed is read again.

- **There's one guess for each file.** Of the replaced files that are shorter than it was when first
  seen, the guess is the one with the most saved bytes, and then the later name. So where several
  files grew and were renamed at once, some may be read again in full.
- There's none if no new file took the old name, or if the one that did begins with all of the old
  contents, and so counts as grown. Nor is there one for a name whose own contents only grew, as
  when it held an empty file.
- One listing has to show both names. It doesn't if the file is renamed in mid-listing, if a listing
  comes before the old name is taken, or if one of the two is unreadable for a while.
- If a read or a question shows the replacement first, the guess waits for the end of the next
  listing, and the file is read over the line until then.
- A start is taken only on a digest that ties it to the file's saved pieces. So one that has pieces,
  and grows between every two commands, is read over the line after three tries. This goes for a
  shorter copy too.
- A file that has failed its final check gets no guess. One can also be lost with a damaged record
  or a lost bookmark, and there's none for a rotation that a version without `--have` recorded.

## The console

Run `tmp/station data/logger` to try it by hand, as the user `field` with an empty password. The
format is our own. The station has one flat folder: subfolders and links aren't seen, so `fetch`
says nothing of them and can still exit with 0.

| Command | Reply |
|-|-|
| `ls [COUNT [AFTER]]` | A page of files in order of name, each with its size, SHA-256 and time |
| `stat NAME [BASE]` | The same for one file, and the SHA-256 of its first BASE bytes |
| `read NAME OFFSET LENGTH [BASE]` | That digest, and the range in base64 with its CRC-32 |
| `exit` | The station hangs up |

BASE is the size that the fetcher knows the file by, so its digest stays the same while the file
grows, and changes when it's replaced. A command may end in a tag such as `#7`. Its reply comes
between `begin #7` and `end #7`, with a CRC-32 of the whole.

## What's proved, and what's tested

The proofs go by what the fetcher has on record for each file: its size, SHA-256 and time, what it
begins with, and whether it has changed, gone or been unreadable. That record can be stale, as when
a run begins with the last run's listing. [Only tested](#only-tested) says what each proof leaves
out, under the same headings.

### Proved for every input

**Pieces**
- A piece passes the check exactly if it has the name, digest, position and length that were asked
  for, and the right checksum.
- It's kept if it passes and the disk takes it, and not otherwise.
- A piece joins only the generation whose digest it carries. A file that has changed keeps its
  pieces only if it's recorded as still beginning with all of its old contents.
- An error or a cut call never makes pieces larger, and a success never makes them smaller.

**Saved progress**
- A piece counts as saved only after its record has been written and synced.
- No record in the journal drops an earlier piece, except one that says a file failed its final
  check. That's written only after the file, with no gaps, has been read back and hasn't matched.
- Opening the journal cuts off nothing but what follows its last newline, as long as nothing else
  writes to it.
- A piece that's read from the journal is kept, whichever records before it are lost.

**The map**
- The map has a line for each generation. Its ranges are exactly the bytes that no saved piece has,
  its count is of the others, and the current generation is `complete` exactly if it has no gaps.
- It also has a line for whatever is recorded as `unreadable`, `changed` or `missed`.
- Once a listed change is recorded, the map has a line for the file with at least that size,
  whatever is recorded later.

**What's asked for**
- Each read that's sent is for the end of the newest gap, among the chosen files that haven't gone,
  been left for the next run, or been put behind the others for starting over four times or failing
  their check. A tie goes to the later name, and then to the later gap.
- No `read`, and no question about its start, is sent for a file that isn't chosen.
- The station is asked whether a file begins with bytes that we have only when that file is next to
  be read, and the file isn't read while such a question is due.

**Reuse**
- Bytes are reused only from a copy or a generation with the size and SHA-256 that are given for the
  file's present contents, or for their start.
- They keep their positions, fill only gaps, and never go to a file that's marked as gone or as
  having failed its check.
- The guess at a renamed file picks, of the shorter files recorded as replaced in its listing, the
  one with the most saved bytes, and then the later name.

**Ending a call or a run**
- `fetch` exits with 0 only if it has finished a listing of its own that isn't marked as outdated,
  and every chosen file on record has gone, or has no gaps and no `unreadable` or `changed` line.
- A call never runs out of things to ask before the run has a listing of its own.
- Only a reply that's taken as a good one restarts `--max-idle-time`.

### Checked as it runs

Each of these checks has a proof that it can't be skipped.

- A file that's delivered has no gaps, and its bytes match the station's size and SHA-256.
- What's taken from a copy is hashed again after it's been read for saving, so a copy that changes
  during the run gives no wrong byte.
- A stretch that's written to `partial/` fills the span in its name, and each byte comes from that
  position in one of its generation's pieces. Those that came over the line, under any name, have
  passed their CRC-32s, but no SHA-256.
- No file in `partial/` is overwritten. Apart from the leftovers of an interrupted save, none is
  removed unless the same bytes have just been read from the journal.

The limits in package.stet let the program only read the archive, and are enforced as it runs.
They don't bind the dialing program.

### Only tested

That the fetcher's record follows what the station says is only tested, and so is all of this.

| Subject | What's only tested |
|-|-|
| Pieces | That their size does shrink and grow, and that a good spell costs two calls at most |
| Saved progress | That it outlasts hang-ups, kills, power cuts, a failing disk and a damaged record |
| | The journal's text format, and finding and decoding its intact records |
| | That one-call runs get about as much as one long run |
| The map | That each page's changes are recorded |
| | The other states, the spelling of names and the order of the `missed` lines |
| What's asked for | Which time a gap gets, which files are left or put behind, and which questions are due |
| | Which names the patterns choose, and which patterns are reported as matching nothing |
| | That a file that isn't chosen gets a `stat` only when it's listed as longer |
| Reuse | That no byte that could be reused is read |
| | That files are marked as gone, or as having failed their check |
| | Which files count as replaced in a listing, and the guess's other limits |
| | That an archive that overlaps the output folder is refused |
| Ending a call or a run | That the listing covers every file, and is marked when one goes or is replaced |
| | Which files count as rewritten in place |
| | That a file with no gaps has reached `files/` by exit 0 |
| | The exit code when a delivered file has become unreadable |
| | That runs end, and that an idle call ends in time even if nobody reads the output |
| The output folder | That bytes go to the right path, and which files are in `partial/` and `earlier/` |
| The console | Its text format, logging in and redialing |

The tests run the real fetcher against the real station, on a simulated machine and through a real
pseudo-terminal. One draws histories in which files grow, shrink, are replaced or renamed, go and
come back, over a line with noise and hang-ups, and compares the order of the reads and questions
and the whole output folder with a plain model, with and without `--only`. Another draws archives,
and counts the bytes that cross the line. A third rewrites, rotates and removes files in mid-call,
and has a model say when they're to be listed again. No real modem or logger has been tried.
