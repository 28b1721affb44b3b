# Notes
A *comp* is the producer's word for the path: one take for each phrase.

## Open questions
None.

## Rules that must always hold
1. Every phrase comes from exactly one take, and that take contains it.
2. No other comp that I'd allow has a better total under my ratings and splice costs.
3. A phrase that I pinned comes from the take that I pinned.
4. No splice falls on a boundary that I marked as a held note.
5. I'm told that there's no comp only when there really is none.
6. The edit list is the highlighted comp: every phrase once, in order, at its take's own times.
7. My ratings aren't lost: not by a crash, a slip of a key, or a second copy of the program.
8. A rating that I've made is on the disk, in the song or in a rescue file, unless the screen says
   that neither could be written. If another program changes or removes the file, that's so again
   within 5 seconds, and on quitting. What that program wrote is never replaced.
9. A run never replaces another run's rescue file, and never deletes one.
10. Every Check line that these call for is given, and no other:
    - A clip is suspect if its In comes before the start or the end of any earlier phrase that its take
      contains, chosen or not. An equal time is fine.
    - A clip's In is counted through a phrase that its take lacks, from the latest start time or 0:00.
    - A chosen phrase lasts under half, or over twice, as long as it would with no start time on the
      next. Both lengths are between rounded times, and just half or twice is fine.
11. With a backing tempo, a clip's At falls on its first phrase's beat in the song, whatever the
    ratings, takes and start times.
12. The Reaper project has just the list's clips, at the list's places, from their own takes' files.
13. No song has a rest without a backing tempo.
14. Nothing from a muted take is ever in the edit list or the Reaper project.
15. Muting loses nothing: if I mute a take and unmute it, the song and its comp are just as they were.
16. A start time never changes the comp or its total, and never cuts a held note.

## Other rules
The comp
- A take contains a phrase only once it's rated there.
- Of equal totals, the comp with fewer splices wins, and then the one that uses earlier takes sooner.
- A splice in a rest pays for microphone and tempo, but not the cost of any splice. It still counts as
  a splice, in ties too. A note may be held through a rest, and then nothing is cut there.
- Part of a bpm between two takes is charged as a whole one.
- Microphones are the same if their names are, and a blank one is a name too. A name that's typed in
  a form takes another take's spelling if it differs only in case.
- If any phrase can't be supplied, nothing is highlighted, and the phrases at fault are marked.

Muting
- The comp, its total, the edit list, the project and the phrases to sing again are those that removing
  the muted takes would give, unless a phrase is pinned to one of them. A pin doesn't give way, so
  there's then no comp until the phrase is unpinned or the take is unmuted.
- A phrase that's pinned to a muted take is marked "clash", or "gap" if no unmuted take could supply it
  anyway. `p` pins and unpins in a muted take as in any other.
- A take can be muted before there are any phrases. It keeps its name and its microphone's letter, and a
  new take still copies its microphone and tempo if it's the last.

Editing
- A phrase can't be pinned to a take that lacks it, and a pinned rating can't be cleared.
- Removing a take drops its pins.
- A digit replaces the one rating at the cursor with no question. That can be undone until quitting.
- A window is also too small if it's too narrow for the cursor's cell, or if an empty table has no
  room for a row. The arrows, `e` and `?` still work there. An open form or question is hidden until
  there's room again, and meanwhile only quitting works. A form's 12 characters are besides the
  column for the cursor. It comes back with its first field in focus.
- A key with Alt is never a command. Esc with another key less than 50 ms behind it counts as Alt.
- A phrase that's added inside a held note is held on both sides. If a file marks the last phrase as
  held, that means nothing, and the mark is dropped when a phrase is added after it.
- Removing a phrase says that it was never in the song: the next one takes over its start times,
  where it has none of its own, its rest, if it has none, and any note that was held into it. If it
  was the last phrase, that rest and that held note are dropped.
- A new phrase's form starts with no rest. The phrase after it keeps its own, even if that was the intro.
- A new take copies the last one's microphone and tempo. A form won't give two takes the same name,
  though a file may.
- Costs are whole points from 0 to 1,000, on the ratings' scale. Tempos are 1 to 1,000, lengths 0.01
  to 10,000 beats, rests 0 to 10,000 beats, and start times up to 24 hours.

Times and retakes
- With no start time set, the song starts at 0:00 of a take, even if the take lacks the first phrases.
- A start time on a phrase that the take lacks still counts, and what follows is timed through it.
- A phrase ends where the next one starts in that take. If the take lacks the next one, or goes back
  for it outside a held note, or there's none, it runs for its own beats. With a backing tempo, it
  never runs past its own beats unless it's held.
- Every take waits out a rest at its own tempo. A start time marks the singing, after the rest.
- With a backing tempo, a clip also begins after each rest, and at each start time that's set in the
  chosen take, unless a note is held into it. That's no splice, and has no Cost.
- Each figure is rounded once, to the nearest, and a half upward.
- An item's LENGTH is worked out from In and Out as they're printed.
- With a backing tempo, `e` cuts "Begins with" short if that lets a row fit the window. Printing doesn't.
- If a start time inside a held note makes a chosen phrase end no later than it starts, that's printed
  in place of the list. So is a chosen phrase that's so short that its start and end round to the same
  millisecond.
- A weak phrase is named even if it's pinned. If it's part of a held note, the whole stretch is asked for.
- Without a comp, the phrases named are those that are missing, or are below the bar in every
  unmuted take.

The file and exit codes
- A file that isn't a valid song is refused and left alone. A new one is made at the first change.
- A save also fails if another program has changed the file, even only its layout. The banner goes
  if the file is put back as this run last saw it.
- From a run's first change on, even if that's undone, the song is saved at each change, every
  2 seconds and on quitting, and so is the rescue file if that fails. A file that has it already is
  only read.
- A run takes a second rescue file if its first is edited, or is removed and its number is reused.
- A rescue file that's removed while its run still needs it is made again, under the same name. A
  run knows its file by its contents.
- A home folder that's named but isn't there counts as none, and isn't made.
- For `--reaper`, an audio file that's only spaces is blank. A line separator or a mark that changes
  the direction of text counts as a control character, as it does in the printed list.
- It exits with 1 if it can't read or save the song or use the terminal, if `--print` has no edit list
  to give, or if `--reaper` has no project. It exits with 2 for a usage error, and with 130 after
  Ctrl-C, which prints no list.
