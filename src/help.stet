// The page that ? shows.

pub const text = """
  Rows are phrases and columns are takes. The highlighted path is the comp: the
  choice of takes with the highest sum of ratings, less the cost of its splices.

  Marking                                 The table
    1-9  rate, and move down                a i  add a phrase after, or before
    0    the take lacks this phrase         n    the phrase's name, length, rest
    p    pin to this take, or unpin         t    add a take
    h    a note is held into the next       m    the take's file, mic and tempo
         phrase, so never cut there         x X  remove the phrase, or the take
    s    when it starts in this take        c    the title, costs, backing tempo
    M    mute this take, or unmute it
    u r  undo, redo                       Results
                                            e    show the edit list
  Moving: arrows, PgUp, PgDn, Home, End     q    quit, and print the edit list

  On the screen
    [8]  chosen     8 *  pinned     ·  not in this take     ┏ ┗  a held note
    again  worth singing again      gap  no take can supply it    ×A  muted
    clash  the pins can't all be kept     (16)  a rest before it, in beats

  With a backing tempo, the edit list puts each clip on its beat. Run with
  --reaper FILE to print it as a Reaper project. Every change is saved at once.
  """
