# Reviews

## 2027-01-09, at 66c0d6b
One bug, and five cases for the owner. "The example" is a fresh copy of examples/harbor-lights.json,
in a window of 80 by 24, with an empty home folder.

### Bug: ratings are lost in silence if the file is replaced or removed after the last change
- **Input.** Open the example as song.json, and press `1`, `2` and `3`. From another terminal, put the
  older version back, as a sync tool or a checkout might: `cp examples/harbor-lights.json song.json`.
  Wait 5 seconds, and press `q`.
- **Right answer.** The three ratings are in the song or in a rescue file, or the program says that
  they aren't. That's rule 8 in NOTES.md, which also says that a save fails if another program has
  changed the file. The program still has the ratings when it quits.
- **What it did.** It showed no banner, printed the edit list, and exited with 0. song.json has the old
  6 for phrase 1 in take 1, and there's no rescue file, so the ratings are nowhere.
- The same happens if the song's folder is removed, or the file is cut to 300 bytes. Then the whole
  song is lost. A change that's made *after* the file is replaced is rescued, as it should be.

### For the owner to decide
Each of these follows README.md or NOTES.md, but could hurt. The first four exit with 0, and have no
Check line.
1. **Should a take of just one phrase need a start time?** The example says to sing phrase 9 again. Add
   take 13 at 92 bpm, rate only phrase 9 in it, and pin that. Its clip is 0:36.522 to 0:41.739, as if the
   recording began at the top of the song. A recording of that line alone has ended by then.
2. **Should adding a phrase warn that later times move, as removing one does?** In the example, add a
   phrase after phrase 3, and rate it only in a new take. Take 4 lacks it, yet its "till you came again"
   moves from 0:18.362 to 0:23.580, which is the next line's audio. Takes 5 and 12 move too.
3. **Should a start time that's handed on wait out the next phrase's rest?** With the take and the backing
   at 120 bpm, Verse has a rest of 16 and is set to start at 0:08, and Chorus has a rest of 32. Remove
   Verse. Chorus is now cut from 0:08.000, though its rest alone lasts until 0:16.000.
4. **Should a clip that runs into the next get a Check line?** You chose to leave this. In the example,
   set the backing tempo to 92, and start phrase 6 at 0:30 in take 4. The item "4-6" ends at 29.899, and
   "7-10" begins at 26.087, so they overlap by 3.8 seconds.
5. **Should a pin give way while its take is muted?** This is the open question in NOTES.md. Muting take 12
   of the example leaves no comp, and says why. Removing it gives a total of 120, which is what the
   ticket asks of muting.

### What was tried, and held
- **6,000 random songs** through `--print`, and those with a backing tempo and a list through `--reaper`,
  against a separate model that tries every path, in exact fractions. They had ties, pins, held notes,
  rests, muted takes, start times out of order, and the extreme tempos and lengths. The comp, every column,
  the Check lines, the phrases named and the items agreed. With no pin on it, muting a take printed what
  removing it does.
- **150 runs of 560 random keys** in a terminal that kept changing size. No panic showed, and every saved
  file could be read.
- **By hand:** muting, removing and undoing; pasting; Ctrl-Z; forms in small windows; two copies, one of them
  through a symbolic link; a link to a missing file; broken and foreign JSON; the program's own output as its
  input; and names with newlines, escapes, Persian and emoji. A form's focus goes back to its first field
  after the window has been too small, and a save parts a file from its hard links.
- **Size:** a rating takes about 1 ms in 60 phrases by 30 takes, and 35 ms in 500 by 100. Undo keeps about
  1 MB for each change at the larger size.

Not tried: opening a project in Reaper itself, and files that the user has no permission to write.
