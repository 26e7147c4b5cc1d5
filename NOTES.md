# Notes

## Rules that must always hold
1. A piece is kept only if it has the position and the length that were asked for, and its checksum
   is right.
2. Pieces from different generations of a file are never combined.
3. A file gets its final name only when it has no gaps, and is byte for byte what the station had.
4. A hang-up never discards saved progress. Nor does a kill, a power cut or a replaced file.
5. The map shows exactly the bytes that are still missing. It never shows a file as wholly
   recovered, with no other line, when more of it was listed than is saved.
6. The newest missing data of the chosen files is asked for first. Without `--only`, all are chosen.
7. Stopping between calls costs no progress: one-call runs get about as much as one run of as many.
8. Exit 0 means that this run listed every file, and every chosen one that the station still has is
   delivered.
9. No call stays up without a good reply for longer than `--max-idle-time`, plus the time to hang
   up, even if nobody reads the output.
10. A byte is reused only if the station's SHA-256 shows that its source belongs at that place in
    that very generation, even if the copy or the station's file changes during the run.
11. No byte that the rules for the archive and for renamed files can supply is read over the line,
    however the work is split into calls and runs.
12. The archive is never changed.
13. No data of a file that isn't chosen is read over the line.
14. A run that finds a listed file gone or replaced doesn't exit with 0 on a listing from before
    that change, unless it's the replacement of a file that's *rewritten in place* (see README.md).
15. A run ends even on short calls, or where a file keeps being replaced. Only growth or new files
    that outpace its calls can keep it going.
16. A file that isn't chosen, and is only rewritten during every listing, doesn't keep a run from
    exit 0.

## Other rules
These are the ones that neither SPEC.md nor README.md gives.

### Calls
- While the fetcher waits for a prompt, it presses Enter each time the line is quiet for
  `--timeout`. A prompt that comes out of turn is answered only after the same quiet.
- A call ends after 3 refused logins, 30 turns of logging in, 3 commands in a row that get no reply,
  or 30 in a row that get a bad one. A wrong password looks like noise, so it's tried until
  `--max-idle-calls` is reached.
- A good reply is one that's intact and answers the command that was sent. Prompts, the login and
  the station's `error` replies aren't. `--max-idle-time` counts from a good reply's arrival, so it
  includes the time to save it and to reuse bytes, which is checked after each file or page.
- At a hang-up, the dialing program gets SIGHUP. It and all that it started have 2 s to exit, and
  are then killed.
- SIGINT, SIGTERM and SIGHUP hang up and write the map before they end the run. Bytes that could
  still be reused wait for the next run. Output that's still unread 30 s after the signal is lost.

### Piece sizes
- Pieces are from 32 bytes to 32 KB, apart from the last of a gap. A folder's first run starts at
  600 bytes, and each later one at the size that the last ended with, even if the line has changed.
  Pages go by the same size.
- A read that `--max-idle-time` cuts off makes the pieces smaller.
- A call is short if it's cut before its good replies add up to two pieces. After a second one, the
  size is no more than a new folder's, unless it had grown back since the first.

### Files that change
- Generations go by contents. A file has *grown* if it still begins with all the bytes that it had,
  as whatever follows an empty file does. Otherwise it has been *replaced*, even if only its header
  was rewritten.
- A file that isn't chosen, and is listed with other contents but no longer, has been replaced.
- The gaps of a generation that's been replaced or has gone don't affect the exit code.
- A `missed` line goes as soon as a page or a `stat` shows its contents again under that name. It
  stays if they only turn up as the start of a longer file.

### Which file goes first, and which ones wait
- Data is as new as its file's time when it was first listed, and the end of a file is newer than
  its start.
- A file is left for the next run if the station can't read it, if it's replaced four times in one
  run without being delivered, or if it fails its final check. The exit code is then 1, as long as
  the file is chosen, is still there, and is unreadable or has gaps.
- In later runs, an unreadable file is tried in its turn. One that has failed its check waits until
  no other has data to fetch, and reuses nothing, until it has been delivered or replaced.
- A file that's replaced four times over several runs without being delivered also waits for the
  others. The count starts again once a run that chose it has nothing left to ask for.
- A file that isn't chosen gets no warning for being unreadable or replaced, and the run leaves its
  count of replacements as it was.

### Listing again
- **For a new call.** Each call finishes any listing that was cut off, and then lists the files
  again, unless that was the second cut one in a row. If less data has been saved than the last
  listing took, the next one waits until it has, or until nothing else is left. The stats of files
  that aren't chosen, or are left for the next run, count as part of a listing, both in what it took
  and in whether it was cut. A run ends when it has all the chosen files as its own last listing
  showed them, so a call doesn't follow a growing file.
- **For a new run.** Its first call carries on from the last run's last: it finishes that listing,
  looks into the changes that it showed, and fetches the data that's due. Until then, "newest" goes
  by that listing. A listing of its own always follows, and the last run's doesn't count among the
  two cut in a row.
- **For a file that has gone or been replaced.** A `stat` that finds just what the first page showed
  calls for no other listing. Where one is called for, it's made when nothing else is left, unless
  a new call brings it sooner.
- **The limit of four.** A listing counts toward it if the run has nothing else left, and has found
  a file gone or replaced since it last got that far. A file that's rewritten in place counts here
  if it's chosen, for rule 15, and not otherwise, for rule 16.
- **Rewritten in place.** The listed contents have to differ from those last shown, even if that
  change is still waiting. If they prove to be growth, the file isn't rewritten in place, even if a
  later reply shows it replaced, since that's how a rotated log looks. Any name can be a new one,
  even if it's unreadable or isn't chosen.

### Patterns
- `no file matches` goes by the run's last whole listing, even if a later one was cut off, unless
  that showed a match. A pattern that's given twice gets one line.

### Reusing bytes
- The archive is listed once, as a run starts, so a copy that's added later waits for the next run.
  Before each call, one with the name of a file with gaps is hashed again if its size or time has
  changed. One that no longer has the bytes that were hashed gets a warning, and is passed over. An
  unreadable copy gets its warning only if its name or size fits.
- A whole copy is taken when its file's turn comes, or else as the call ends. A generation that's
  known to be replaced or gone takes nothing, though it still gives what it has. Until a listing
  shows that, a copy of it can still complete and deliver it.
- A file's start is asked about only if a yes would fill a gap. Shorter copies and the guess at a
  renamed file go together, the longest first. A no is kept in the journal, and holds for those
  contents until the file is replaced. A yes is asked for again only if its bytes weren't all saved,
  as after a crash.
- An answer that shows that the file has changed counts only once the change has been looked into.
  It's asked for again if the run ends or a listing comes first. A file that has outgrown three in a
  row gets no more questions until a listing shows it unchanged or it's replaced.
- For the guess, "shorter" goes by the size that the new generation was first seen with. A change
  that has waited, as while its file was unreadable, counts in the listing that showed the file's
  present contents, if one did. So it can be a better guess than one that was made meanwhile, and is
  then asked about too.

### The output folder
- A second fetch into the same folder exits with 2.
- A file that has grown or been replaced keeps its old copy in `files/` until the new one is whole.
  A crash just as they change places leaves the old one in `earlier/`, and the next run delivers.
- A delivered file that's removed or edited is written again by the next run, unless the station's
  has changed since. An edited one is first moved to `earlier/`, unless it was only cut short.
- A stretch leaves `partial/` only once the journal has the same bytes in a longer one or a whole
  file. So one that has the only copy of a damaged piece stays, though the map shows a gap there.
  If a stretch with other bytes needs its name, it gets the suffix `.old1`, `.old2`, …. Those, and
  any other files that aren't named as stretches, are left alone.

### The journal and the bookmark
- A damaged record in the journal is skipped, and costs no piece but its own. It isn't repaired, so
  both commands warn of it on every run. If it had a file's time, the file takes the one in the next
  listing. If it said that a file had grown or failed its check, the pieces after it start a new
  generation, and the rest of that is fetched again. If every record of a file's latest generation
  is damaged, a whole one before it is delivered again until the latest has been fetched again, and
  the latest copy moves to `earlier/`.
- A last record with no newline is taken for one that a crash tore, and is cut off with no warning.
- A journal from a newer version is refused: both commands exit with 3, and leave it as it is.
- The bookmark is saved as each call ends, so after a kill the next run goes by the call before. If
  the killed call had found a new or replaced file, the listing starts over. If the bookmark is
  missing, or with a warning if it's damaged, the listing and the piece size start over.
