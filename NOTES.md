# Notes

## Open questions
- **What does a real station's console look like?** SPEC.md gives no commands or formats, so the
  ones in README.md are our own, and only the simulated station speaks them.
- **What is a generation?** We go by contents, since a logger's clock and inode numbers can't be
  trusted. A file has *grown* if it still begins with all the bytes that it had, and has been
  *replaced* otherwise. So a logger that rewrites a header as it appends replaces its file each time.
- **Does a station keep its data in subfolders?** We assume one flat folder of regular files.

## Rules that must always hold
1. A piece is kept only if it has the position and the length that were asked for, and its checksum
   is right.
2. Pieces from different generations of a file are never combined.
3. A file gets its final name only when it has no gaps, and is byte for byte what the station had.
4. A hang-up never discards saved progress. Nor does a kill, a power cut or a replaced file.
5. The map shows exactly the bytes that are still missing.
6. The newest missing data is asked for first.
