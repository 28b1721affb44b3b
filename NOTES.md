# Notes
README.md explains the words that are used here, such as *comp*, *clip* and *start time*.

## Rules that must always hold
1. Every phrase comes from exactly one take, which contains it and isn't muted.
2. A phrase that I pinned comes from the take that I pinned.
3. Nothing cuts a boundary that I marked as a held note: neither a splice nor a start time.
4. No other comp that I'd allow has a better total under my ratings and splice costs, and I'm told that
   there's no comp only when there really is none. Start times have no say in that.
5. The edit list is the highlighted comp: every phrase once, in order, at its take's own times. The
   Reaper project has just the list's clips, at the list's places, from their own takes' files.
6. With a backing tempo, a clip's At falls on its first phrase's beat in the song, whatever the
   ratings, takes and start times. Without one, no song has a rest.
7. Every Check line that README.md's three kinds call for is given, and no other.
8. My ratings aren't lost by a crash, a slip of a key or a second copy of the program. Each is on the
   disk, in the song or in a rescue file, unless the screen says that neither could be written. If
   another program changes or removes the file, that's so again within 5 seconds, and on quitting.
9. A run never replaces what another program or run has written, in the song's file or a rescue file,
   and never deletes a rescue file.
10. Muting loses nothing: if I mute a take and unmute it, the song and its comp are just as they were.

## Other rules
The comp
- A take contains a phrase only once it's rated there.
- Of comps with the same total and number of splices, the one that uses earlier takes sooner wins. A
  splice in a rest counts as one, even if it's free.
- A note may be held through a rest, and then nothing is cut there.
- Part of a bpm between two takes is charged as a whole one.
- Microphones are the same if their names are, and a blank one is a name too. A name that's typed in
  a form takes another take's spelling if it differs only in case.

The screen
- If any phrase can't be supplied, nothing is highlighted, and the phrases at fault are marked. One
  that's pinned to a muted take is marked "clash", or "gap" if no unmuted take could supply it anyway.
- Each microphone gets a letter in order of first use, even by a muted take, or a number from the 27th on.
- The line about a muted take says "muted".
- A rest's beats are shown before its phrase's name, as in `(32) Salt on ev…`.
- With a backing tempo, `e` cuts "Begins with" short if that lets a row fit the window.
- A window is too small if it lacks room for the cursor's cell, for one row of an empty table, or for
  12 characters and the cursor in each field of an open form. The arrows, `e` and `?` work there.
- In such a window, an open form or question is hidden, and only quitting works. The form comes back
  with its first field in focus.

Editing
- PgUp and PgDn move ten phrases, and Home and End go to the first and the last.
- A digit replaces the rating at the cursor with no question.
- A key with Alt is never a command. Esc with another key less than 50 ms behind it counts as Alt.
- A new phrase's form starts with the length of the phrase before it, or of the first, and no rest. The
  phrase after it keeps its own rest, even if that was the intro.
- A phrase that's added inside a held note is held on both sides. If a file marks the last phrase as
  held, that means nothing.
- A note that was held into a removed phrase is held into the next. A removed last phrase's rest is dropped.
- A new take copies the last one's microphone and tempo, and isn't muted.
- A take can be muted before there are any phrases.
- A file may give two takes the same name, though a form won't.
- Costs are whole points from 0 to 1,000, on the ratings' scale. Tempos are 1 to 1,000, lengths 0.01
  to 10,000 beats, rests 0 to 10,000 beats, and start times up to 24 hours.

Times
- A start time counts even on a phrase that the take lacks, and what follows is timed through it.
- A take goes back for a phrase that's set to start no later than the one before starts, unless a note
  is held between them. That phrase begins a new clip.
- A phrase ends where the next one starts in that take. If the take lacks the next one, or goes back
  for it, or there's none, it runs for its own beats. With a backing tempo, it never runs past its own
  beats unless it's held.
- If a chosen phrase would end no later than it starts, that's printed in place of the list.
- Each figure is rounded once, to the nearest, and a half upward. A Reaper item's LENGTH is worked out
  from In and Out as they're printed.

Check lines and retakes
- Check lines follow the clips' order. Within a clip they come in README.md's order, the last kind by
  phrase. They change no time and no exit code.
- The first two kinds name the first phrase at fault. For the first, that phrase needn't be chosen, and
  an equal time is fine.
- For the third kind, both lengths are between rounded times, and just half or twice is fine. The length
  without the start time includes any rest that the phrase's note is held through.
- A weak phrase is named even if it's pinned.
- If any take is muted, the reasons for singing again speak of unmuted takes.

The file and exit codes
- A file that isn't a valid song is refused and left alone. A new one is made at the first change.
- A muted take has `"status": "muted"` in the file, and any other has no status.
- A save fails if another program has changed the file, even only its layout. The banner goes if the
  file is put back as this run last saw it.
- From a run's first change on, even if that's undone, the song is saved at each change, every
  2 seconds and on quitting, and so is the rescue file if that fails. A file that has it already is
  only read.
- A run keeps to one rescue file, which it knows by its contents. If that's removed while it's needed,
  it's made again under the same name. If it's edited, or its number is reused, the run takes a second.
- A home folder that's named but isn't there counts as none, and isn't made.
- For `--reaper`, an audio file that's only spaces is blank. A line separator or a mark that changes
  the direction of text counts as a control character, as it does in the printed list.
- The program exits with 1 if it can't read or save the song or use the terminal, if `--print` has no
  edit list to give, or if `--reaper` has no project. It exits with 2 for a usage error, and with 130
  after Ctrl-C, which prints no list.
