# Reviews
Since these reviews, both bugs and case 6 have been fixed, cases 1 and 7 get a Check line, and the owner
has answered case 5: a pin doesn't give way. The other cases stay as they are.

## 2027-01-09, at 66c0d6b
One bug, and five cases for the owner. "The example" is a fresh copy of examples/harbor-lights.json,
in a window of 80 by 24, with an empty home folder.

### Bug: ratings are lost in silence if the file is replaced or removed after the last change
- **Input.** Open the example as song.json, and press `1`, `2` and `3`. From another terminal, put the
  older version back, as a sync tool or a checkout might: `cp examples/harbor-lights.json song.json`.
  Wait 5 seconds, and press `q`.
- **Right answer.** The three ratings are in the song or in a rescue file, or the program says that
  they aren't. That's rule 8 in NOTES.md, which also says that a save fails if another program has
  changed the file. The program still has the ratings when it quits.
- **What it did.** It showed no banner, printed the edit list, and exited with 0. song.json has the old
  6 for phrase 1 in take 1, and there's no rescue file, so the ratings are nowhere.
- The same happens if the song's folder is removed, or the file is cut to 300 bytes. Then the whole
  song is lost. A change that's made *after* the file is replaced is rescued, as it should be.

### For the owner to decide
Each of these follows README.md or NOTES.md, but could hurt. The first four exit with 0, and have no
Check line.
1. **Should a take of just one phrase need a start time?** The example says to sing phrase 9 again. Add
   take 13 at 92 bpm, rate only phrase 9 in it, and pin that. Its clip is 0:36.522 to 0:41.739, as if the
   recording began at the top of the song. A recording of that line alone has ended by then.
2. **Should adding a phrase warn that later times move, as removing one does?** In the example, add a
   phrase after phrase 3, and rate it only in a new take. Take 4 lacks it, yet its "till you came again"
   moves from 0:18.362 to 0:23.580, which is the next line's audio. Takes 5 and 12 move too.
3. **Should a start time that's handed on wait out the next phrase's rest?** With the take and the backing
   at 120 bpm, Verse has a rest of 16 and is set to start at 0:08, and Chorus has a rest of 32. Remove
   Verse. Chorus is now cut from 0:08.000, though its rest alone lasts until 0:16.000.
4. **Should a clip that runs into the next get a Check line?** You chose to leave this. In the example,
   set the backing tempo to 92, and start phrase 6 at 0:30 in take 4. The item "4-6" ends at 29.899, and
   "7-10" begins at 26.087, so they overlap by 3.8 seconds.
5. **Should a pin give way while its take is muted?** This is the open question in NOTES.md. Muting take 12
   of the example leaves no comp, and says why. Removing it gives a total of 120, which is what the
   ticket asks of muting.

### What was tried, and held
- **6,000 random songs** through `--print`, and those with a backing tempo and a list through `--reaper`,
  against a separate model that tries every path, in exact fractions. They had ties, pins, held notes,
  rests, muted takes, start times out of order, and the extreme tempos and lengths. The comp, every column,
  the Check lines, the phrases named and the items agreed. With no pin on it, muting a take printed what
  removing it does.
- **150 runs of 560 random keys** in a terminal that kept changing size. No panic showed, and every saved
  file could be read.
- **By hand:** muting, removing and undoing; pasting; Ctrl-Z; forms in small windows; two copies, one of them
  through a symbolic link; a link to a missing file; broken and foreign JSON; the program's own output as its
  input; and names with newlines, escapes, Persian and emoji. A form's focus goes back to its first field
  after the window has been too small, and a save parts a file from its hard links.
- **Size:** a rating takes about 1 ms in 60 phrases by 30 takes, and 35 ms in 500 by 100. Undo keeps about
  1 MB for each change at the larger size.

Not tried: opening a project in Reaper itself, and files that the user has no permission to write.

## 2027-01-09, a second review, at 8b0a08e
One small new bug, and three more cases for the owner. The bug above is still there, and is the worse of
the two. "The example" means what it does above.

### Bug: in a narrow window, a form hides its values but still saves them
- **Input.** Open the example in a window of 30 by 24. Press `m`, Tab three times, `5` and Enter.
- **Right answer.** The form shows the tempo and what's typed into it, or the screen says "Window too
  small" and the song doesn't change. The owner asked for that of ratings that he can't see, and NOTES.md
  hides an open form in a window that's too small.
- **What it did.** The form showed its four labels, with no value beside any of them, so the tempo looked
  blank before and after the `5`. Enter saved take 1 at 925 bpm, since the unseen 92 was still there.
- The same happened at 22, 23 and 31 to 33 columns, and the `c` form is as blank. At 34 columns the field
  reads `5`, and at 35 it reads `25`. One undo takes the change back.

### For the owner to decide
Each of these follows README.md or NOTES.md, but could hurt. The numbers go on from those above.

6. **Should a chorus that's used twice be refused when the line before it is from the same take?** You
   asked for a warning and no refusal, and README.md says "It isn't refused, since a chorus may be used
   twice". In the example, start phrase 15 of take 12 at 0:27.932, where that take's first chorus starts.
   There's then no list, and `--print` exits with 1: "In take 12, phrase 14 would start at 1:03.677 and end
   at 0:27.932. Correct the start times." A backing tempo of 92 doesn't help, and `--reaper` refuses too.
   Pin phrase 14 to take 5, and the same start time gives a list with a Check line. NOTES.md has this
   refusal, so the two rules meet here.
7. **Should a start time on a phrase that isn't chosen stretch or cut the clip before it, with no
   warning?** In the example, take 3 supplies phrases 1 to 3, and its phrase 4 isn't used. Start that at
   2:05, as a slip for 0:20.5, or because the singer stopped and began again. The first clip's Out goes from
   0:20.532 to 2:05.000, every later At moves, and Length is 3:04.949. Start it at 0:15.4, and all but a
   tenth of a second of phrase 3 is cut from the comp. Both exit with 0, and have no Check line.
8. **Should the header keep takes apart when their names begin alike?** Name the example's takes "Take 1"
   to "Take 12". In 80 columns, all twelve are headed `Ta…`, and tempos of 102.5 and 104.5 both read `10…`.
   Only the line about the cursor's take says which one is being rated. If its audio file is a full path,
   of 58 characters here, that line loses the tempo and the source times, and the mark for a set start time.

### What was tried, and held
- **Permissions,** which the first review left out: a song, its folder and the home folder that can't be
  written, and a song that can't be read. Each change was rescued or printed, and was saved once the folder
  could be written again. A song keeps its mode of 600, but its rescue file is 644, so others may read it.
- **Files that move:** a folder that's removed and made again, renamed, or swapped for a copy; a link that's
  pointed elsewhere during a run; a rescue folder that's a link, a file, locked or removed; a home folder
  that's a link, relative or blank; a limit on file size; and names that are 255 bytes long or aren't UTF-8.
- **25 races of six real copies,** each rating its own take. Every copy's ratings were in the file that it
  named. After each of **100 kills** during fast typing the song could be read, and no stray file was left
  at the end. With no file to write to, SIGTERM, SIGINT, SIGQUIT and Ctrl-C each printed the song.
- **45 odd key sequences:** other terminals' function, keypad and Alt keys, mouse reports, a terminal's
  replies, and sequences that arrive in two parts. None changed the song by itself. After a paste that's
  begun and never ended, `q` doesn't quit.
- **48 odd values in forms,** a pasted name of 9,000 characters, and files with repeated keys, a byte-order
  mark, numbers of the wrong kind or a pin on a take that lacks the phrase. None was misread.
- **The screen:** forms, the removal question and the help in 12 rows, and a form and the edit list under
  the banner.

Not tried: opening a project in Reaper itself. The search and the list's arithmetic were read, and not
compared with a model again. README.md's account of what's proved wasn't part of this review.
