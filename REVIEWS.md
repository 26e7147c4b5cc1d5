# Reviews

The bugs below have since been fixed, as have the rotation in mid-call, the good spell and the
renamed file that was read again. The owner has settled the rest as they stand, and README.md gives
them as limits.

## 2027-01-08, at 689424e

Tried, with the built fetcher and station:
- 36 odd names (255 bytes, not UTF-8, newlines, `login: `, `end #1 `), as files and as patterns.
- 3,380 runs over random histories of growing, cut, replaced, copied and renamed files, with
  `--only`, `--have`, noise, hang-ups and kills. No wrong or lost byte, and no false exit 0.
- Links to and in the output folder and the archive, fetching a folder into itself, two fetches at
  once, a file and a copy replaced in mid-call, a damaged or cut journal, a dead line, and `nohup`.
- A 200 MB file (6 s), 8,000 identical files (40 s) and 50,000 small ones (107 s on a busy machine,
  far less than their time on a real line).

### Bug: the map forgets the missing data of a file that wasn't chosen

1. The station has `cam`, of 1,000 bytes, and `a.dat`. Fetch both.
2. Append 4,000 bytes to `cam`, and fetch with `--only '*.dat'`. The map rightly has
   `cam 1 complete 1000/1000` and `cam 0 changed ?/5000`.
3. Remove `cam` from the station, and fetch again.

**Right:** the map still shows that `cam` was listed with 5,000 bytes, which were never recovered.
NOTES.md's rule 5 says that it shows the missing bytes, the ticket that other files "still show … on
the map", and README.md that `changed` stays "until a run chooses it". If step 2 is instead a call
without `--only` that's cut before any data, the map ends as `cam 1 gone 1000/5000 1000-5000`.

**Seen:** the map has only `cam 1 complete 1000/1000`, with no warning, even if step 3 doesn't
choose `cam` either. Whoever reads it believes that nothing was lost. If step 3 replaces `cam` with
10 bytes, it likewise has just `cam 1 replaced 1000/1000` and `cam 2 complete 10/10`. The test "a
longer file that isn't chosen may go, or change back" expects today's answer for a file that goes.

### For the owner to decide

Each was seen. None is counted as a bug, since it's documented or could fairly be wanted.

- **One file that's slow to hash blocks all the others, even if it isn't chosen.** With `a.dat` of
  100 bytes and `video` of 8 GB, `--only '*.dat'` held a call for 265 s, saved nothing, and blamed
  "damaged or wrong" replies. `--timeout 60s` delivered it in 17 s. A slower logger would get there
  with a far smaller file.
- **An old listing delays urgent data.** With 1,000 `.dat` files of 20 KB, run `--only tilt`, and
  then add `quake.dat`. In one-call runs of 20,000 bytes with `--only '*.dat'`, it came in run 13,
  after four older files. Into an empty folder, it came in run 6.
- **A file that grows faster than the calls carry it starves the rest, and the run doesn't end.**
  With 15,000 bytes added before each 20,000-byte call, an older 3,000-byte file had nothing after
  40 calls. NOTES.md says that a run "doesn't follow a growing file", which holds only within a call.
- **Exit 0 can be stale.** A file that was added during the last call wasn't fetched, and one that
  grew during it was `complete` at its old size.
- **A journal that's cut short gives no warning.** A file was delivered at 1,000 bytes and at 2,000,
  and then left the station. With the journal cut between the two, the next run put the 1,000 bytes
  in `files/`, called them `complete`, and moved the 2,000 to `earlier/`.
- **Noise can make the station send a piece of a file that isn't chosen,** against the letter of
  rule 13. With `h00.dat` to `h23.dat`, `--only 'h1*'` and `--noise 0.002`, one piece crossed in 2 of
  12 runs. It wasn't kept.
- **A renamed file is read again in full** if it grew, and a longer file that isn't chosen took its
  old name: 10,100 bytes for 100 new ones. That's the open question in NOTES.md.
- **Logging in may upset real equipment.** A wrong password was tried 30 times, which could lock the
  account. Enter was pressed twice in a silent 12 s dial, and many modems stop dialing at any key.

## 2027-01-08, at 6954eb6

This looked where the review above didn't. Tried, with the built fetcher and station:
- Dialing through a second pseudo-terminal, `script`, pipes and `/dev/tty`, a console that stays up
  between calls, ten odd passwords, and extreme or empty option values.
- 300 baud, a round trip above and below `--timeout`, one late reply, noise from 0.0001 to 0.01,
  console messages between replies, and a line that turns from good to bad.
- A full disk or a kill at about 300 of the syncs, renames, removals, new folders and journal writes
  of a run with a grown, a replaced, a renamed and an archived file. Each time, the next run ended
  with the right files, stretches and map.
- 1,500 calls that left 1,500 stretches of one file and 1,500 generations of another. Renamed, the
  first was finished in 4 s. A 100 MB file took 200 MB of memory, as README.md says.
- Changes between a listing and its `stat`, and a full, closed or unread standard output.

Neither bug loses a saved byte or delivers a wrong one.

### Bug: without `--only` too, the map leaves out listed data that's missing

1. The station has `a.dat`, of 1,000 bytes, and `h001.dat` to `h100.dat`, of 10 each. Fetch all.
2. Append 4,000 bytes to `a.dat`. Fetch with `--max-calls 1`, and `--hang-up-after 6000` on the
   station. The first page shows `a.dat` with 5,000 bytes, and the call is cut at a later page.
3. Remove `a.dat` from the station, and fetch again.

**Right:** after step 2, the map shows that `a.dat` was listed with 5,000 bytes that it doesn't have
in full, and after step 3 that they were never recovered. NOTES.md's rule 5 says that it shows
exactly the missing bytes. With `--only 'h*'` in step 2, it does have `a.dat 0 changed ?/5000` then.

**Seen:** after both steps, the map's only line for it is `a.dat 1 complete 1000/1000`. Step 3 exits
with 0 and no warning, and nothing in the output folder has the size 5,000 any more. If step 3
replaces the file with 10 bytes, the map has `a.dat 1 replaced 1000/1000` and
`a.dat 2 complete 10/10`. Unlike the bug above, this needs no `--only`, and the map is wrong even
while the file is still there.

### Bug: output that isn't being read keeps the call up past `--max-idle-time`

The station has `h1.dat` to `h3000.dat`, of a few bytes each. Run
`fetch out --max-idle-time 2s --max-calls 1 -- station logs` into a pipe that's open but isn't read
for 60 s, as with `| less` left on its first screen.

**Right:** the call goes on getting data, or is hung up about 2 s after its last good reply. Rule 9
says that no call stays up longer than that, and README.md says the same.

**Seen:** the fetch stopped after 2,215 files. The station was still connected at 15, 30 and 60 s,
and the journal didn't grow. It hung up only once the pipe was read. A paid line would stay open for
as long as the pager does.

### For the owner to decide

Each was seen. None is counted as a bug, since it's documented or could fairly be wanted.

- **After a good spell, it gives up on a line that works.** Fetch 2 MB on a clean line, and add a
  20,000-byte file. With `--hang-up-after 2000`, 11 calls saved nothing, and the run ended with "the
  calls are getting nowhere". Into an empty folder, every call saved data. After 20 MB, the same
  happens with calls of 6,000 bytes. It's the piece size that NOTES.md says is carried over.
- **On a console that prints status lines, one damaged byte can waste the call.** With a 38-byte
  line every 3 s, and one byte changed in a reply's `end #`, it waited the whole 10 minutes of
  `--max-idle-time` and saved nothing, though the prompt had come. Without those lines it took 5 s.
  The simulated station prints none, but a real logger may.
- **It never logs out.** No `exit` is sent, even when a call ends normally. On a console that
  doesn't notice the hang-up, the next caller fetched a file with the wrong password.
- **Exit 0 can miss a file that was there before the last call began,** against the ticket's "must
  hold". With 300 delivered files and calls of 25,000 bytes, `a-quake.dat` was added between calls 2
  and 3. `--only '*.dat'` exited with 0 after call 3, and the file wasn't even on the map. That's
  NOTES.md's rule for a second cut listing, which README.md doesn't mention.
- **A rotation in mid-call ends the run with 0 and nothing delivered.** `cur.dat`, of 20,000 bytes,
  was renamed to `day1.dat` after two reads. The fetcher saw it go, didn't list again though the
  line was up, and called its data `gone`. The station still had all of it.
- **A station that shows no files gives exit 0 with no warning,** so a script that retries until 0
  stops. Seen with an empty folder, as when a card isn't mounted, while a file had 44,927 bytes
  missing. Also seen with all the data in a subfolder.
- **Old copies of a rotated file cost more than they could save.** The archive had 730 shorter
  `today.log` files, each of another size, and none a start of the station's 20,000 bytes. Each got
  a `stat`, so calls of 20,000 bytes saved nothing until call 9, and finished in 11. Without
  `--have`, it took 2.
- **A full or closed standard output gives exit 101,** which README.md doesn't list, though every
  file was delivered.
