# Reviews

## 2027-01-08, at 689424e

Tried, with the built fetcher and station:
- 36 odd names (255 bytes, not UTF-8, newlines, `login: `, `end #1 `), as files and as patterns.
- 3,380 runs over random histories of growing, cut, replaced, copied and renamed files, with
  `--only`, `--have`, noise, hang-ups and kills. No wrong or lost byte, and no false exit 0.
- Links to and in the output folder and the archive, fetching a folder into itself, two fetches at
  once, a file and a copy replaced in mid-call, a damaged or cut journal, a dead line, and `nohup`.
- A 200 MB file (6 s), 8,000 identical files (40 s) and 50,000 small ones (107 s on a busy machine,
  far less than their time on a real line).

### Bug: the map forgets the missing data of a file that wasn't chosen

1. The station has `cam`, of 1,000 bytes, and `a.dat`. Fetch both.
2. Append 4,000 bytes to `cam`, and fetch with `--only '*.dat'`. The map rightly has
   `cam 1 complete 1000/1000` and `cam 0 changed ?/5000`.
3. Remove `cam` from the station, and fetch again.

**Right:** the map still shows that `cam` was listed with 5,000 bytes, which were never recovered.
NOTES.md's rule 5 says that it shows the missing bytes, the ticket that other files "still show … on
the map", and README.md that `changed` stays "until a run chooses it". If step 2 is instead a call
without `--only` that's cut before any data, the map ends as `cam 1 gone 1000/5000 1000-5000`.

**Seen:** the map has only `cam 1 complete 1000/1000`, with no warning, even if step 3 doesn't
choose `cam` either. Whoever reads it believes that nothing was lost. If step 3 replaces `cam` with
10 bytes, it likewise has just `cam 1 replaced 1000/1000` and `cam 2 complete 10/10`. The test "a
longer file that isn't chosen may go, or change back" expects today's answer for a file that goes.

### For the owner to decide

Each was seen. None is counted as a bug, since it's documented or could fairly be wanted.

- **One file that's slow to hash blocks all the others, even if it isn't chosen.** With `a.dat` of
  100 bytes and `video` of 8 GB, `--only '*.dat'` held a call for 265 s, saved nothing, and blamed
  "damaged or wrong" replies. `--timeout 60s` delivered it in 17 s. A slower logger would get there
  with a far smaller file.
- **An old listing delays urgent data.** With 1,000 `.dat` files of 20 KB, run `--only tilt`, and
  then add `quake.dat`. In one-call runs of 20,000 bytes with `--only '*.dat'`, it came in run 13,
  after four older files. Into an empty folder, it came in run 6.
- **A file that grows faster than the calls carry it starves the rest, and the run doesn't end.**
  With 15,000 bytes added before each 20,000-byte call, an older 3,000-byte file had nothing after
  40 calls. NOTES.md says that a run "doesn't follow a growing file", which holds only within a call.
- **Exit 0 can be stale.** A file that was added during the last call wasn't fetched, and one that
  grew during it was `complete` at its old size.
- **A journal that's cut short gives no warning.** A file was delivered at 1,000 bytes and at 2,000,
  and then left the station. With the journal cut between the two, the next run put the 1,000 bytes
  in `files/`, called them `complete`, and moved the 2,000 to `earlier/`.
- **Noise can make the station send a piece of a file that isn't chosen,** against the letter of
  rule 13. With `h00.dat` to `h23.dat`, `--only 'h1*'` and `--noise 0.002`, one piece crossed in 2 of
  12 runs. It wasn't kept.
- **A renamed file is read again in full** if it grew, and a longer file that isn't chosen took its
  old name: 10,100 bytes for 100 new ones. That's the open question in NOTES.md.
- **Logging in may upset real equipment.** A wrong password was tried 30 times, which could lock the
  account. Enter was pressed twice in a silent 12 s dial, and many modems stop dialing at any key.
