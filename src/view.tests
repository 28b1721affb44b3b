// What the screen shows, and what the keys and the forms do.
import json
import random
import tasks
import server/scenarios { read_file, read_file_bytes }
import ./desk { Desk, body }
import ./keys { clear, down, end, home, left, page_down, page_up, right, up }
import ./list_reader { check_lines, read_list }
import ./model
import ./samples { Few, Sketch, large_song, song_of, two_lines }
import ./scene {
  Exit, example, open, press, replace_song, run_with, saved_song, screen, with_example, with_song,
  example_song,
}
import ./song { Beats, Costs, Cue, Hundredths, Rating, Rest, Song, Take, Tempo }
import ./table_reader

test "the comp is drawn through the table, with its splices, pins and held notes" {
  var desk = Desk(song_of(["9 2 1", "1 . 9 ~", "5 5 6", "7* 8 9"]))
  screen = desk.press("{down}{right}{right}")
  expect body(screen, 4) == [
    "  1 A            [9]  2   1",
    "┏ 2 B            ╰1───·──[9]   -2",
    "┗ 3 C             5   5  [6]",
    "  4 D            [7]*─8───9╯   -2",
  ]
  expect screen.contains("total 27, 2 splices")
    and screen.contains("B: from take 3, spliced in for 2")
}

test "the header and the details show changes of microphone and tempo" {
  var song = song_of(["9 .", ". 9"])
  song.takes[1] = Take { name: "2", file: "vox2.wav", microphone: "SM7", tempo: 118.5 }
  var desk = Desk(song)
  screen = desk.press("{down}{right}")
  expect screen.lines()[2].words().list() == ["mic", "A", "B"]
  expect screen.lines()[3].words().list() == ["bpm", "120", "118.5", "cost"]
  expect screen.contains("Take 2, vox2.wav, mic B SM7, 118.5 bpm")
  expect screen.contains("spliced in for 2 + 3 mic + 2 tempo")
}

test "microphones get letters up to Z and then numbers, in order of first use" {
  var song = song_of(["5 ".repeat(28)])
  for source in 0..27 { song.takes[source].microphone = "m{source + 1}" }
  song.takes[27].microphone = "m2"
  var desk = Desk(song)
  expect desk.press(right.repeat(25)).contains("Take 26, mic Z m26,")
  expect desk.press(right).contains("Take 27, mic 27 m27,")
  expect desk.press(right).contains("Take 28, mic B m2,")
}

test "the cursor stops at the edges" {
  var desk = Desk(song_of(["1 2", "3 4"]))
  _ = desk.press("{up}{left}")
  expect desk.app.cursor == Cursor { at: 0, source: 0 }
  _ = desk.press("{down}{right}".repeat(3))
  expect desk.app.cursor == Cursor { at: 1, source: 1 }
}

test "PgDn and PgUp move ten phrases, and End and Home to the ends, in one take" with scenarios {
  with_example(() => {
    program = open("song.json", "Harbor")
    press(program, right.repeat(2), "Take 3,")
    for (key, number) in [
      (page_down, 11),
      (page_down, 16),
      (page_up, 6),
      (page_up, 1),
      (end, 16),
      (home, 1),
    ] {
      press(program, key, "\n{example_song().phrases[number - 1].name}: from take")
      expect screen(program).contains("Take 3,")
    }

    expect Exit.q.stop(program) == 0 and read_file_bytes("song.json") == example
  })
}

test "twelve takes fit in 80 columns, and a larger table scrolls" {
  var twelve = Desk(song_of(["5 ".repeat(12)]))
  expect not twelve.press("").contains("more")

  row = "{"5 ".repeat(29)}9"
  var desk = Desk(song_of(List.filled(40, row[..])))
  expect desk.press("").contains("→ 17 more")
  screen = desk.press("{end}{right.repeat(29)}")
  expect screen.contains("← 17 more") and screen.contains("40 N") and screen.contains("[9]")
}

test "just the comp is highlighted in a table that fits, wherever the cursor is" (
  sketch: Sketch,
  at: u8,
  source: u8,
) {
  song = sketch.song()
  if song.phrases.is_empty() { return }

  cursor = Cursor { at: at % song.phrases.size, source: source % song.takes.size }
  var desk = Desk(song)
  frame = desk.frame_after("{down.repeat(cursor.at)}{right.repeat(cursor.source)}")
  table_reader.expect_table(frame, song, cursor)
  expect not frame.text().contains("more")
}

test "just the comp is highlighted in a table that's scrolled" (seed: u64) {
  song = large_song(seed)
  var rng = random.new(seed ^ 1)
  var desk = Desk(song)
  for _ in 0..3 {
    cursor = Cursor { at: rng.below(song.phrases.size), source: rng.below(song.takes.size) }
    desk.app.move_by(cursor.at - desk.app.cursor.at, cursor.source - desk.app.cursor.source)
    desk.session.resize((60 + rng.below(70), 12 + rng.below(30)))
    table_reader.expect_table(desk.frame_after(""), song, cursor)
  }
}

test "a digit rates a phrase and moves down, and 0 says that the take lacks it" {
  var desk = Desk(song_of(["5 .", "5 5", "5 ."]))
  screen = desk.press("{right}908")
  expect desk.app.sheet.song == song_of(["5 9", "5 .", "5 8"])
  expect screen.contains("The comp changed. Its total was 17, and is now 18.")
  expect not desk.press(up).contains("The comp changed")
}

test "p pins a phrase, moves the pin or removes it" {
  var desk = Desk(song_of(["9 2"]))
  expect desk.press("p{right}p").contains("[2]*")
  expect desk.app.sheet.song == song_of(["9 2*"])
  expect desk.press("p").contains("[9]")
}

test "h takes away a splice" {
  var desk = Desk(song_of(["9 2", "1 9"]))
  expect desk.press("h").contains("total 11, 0 splices")
  expect desk.press("h").contains("total 16, 1 splice")
}

test "a mark that makes no sense is refused, with the reason" {
  (keys, reason) =
    each(("0", "Unpin it first"), ("{right}p", "Rate it first"), ("{down}h", "no boundary"))
  song = song_of(["9* .", "5 5"])
  var desk = Desk(song)
  expect desk.press(keys).contains(reason) and desk.app.sheet.song == song
}

test "an empty table can't be marked" {
  var desk = Desk(Song {})
  expect desk.press(each("5", "0", "p", "h")).contains("needs a phrase and a take")
}

test "undo goes back to the cell that changed, and a new change ends redo" {
  var desk = Desk(song_of(["1", "1", "1"]))
  _ = desk.press("78u")
  expect desk.app.sheet.song == song_of(["7", "1", "1"]) and desk.app.cursor.at == 1
  expect desk.press("uu").contains("nothing to undo")
  _ = desk.press("rr")
  expect desk.app.sheet.song == song_of(["7", "8", "1"])
  expect desk.press("u3r").contains("nothing to redo")
}

test "whatever is pressed, undo leads back to the song as it was" (
  sketch: Sketch,
  choices: List<u8>,
) {
  var desk = Desk(sketch.song())
  _ = desk.press("")
  presses = choices.first_items(40)
  for choice in presses {
    events = desk.session.active_events()
    desk.session.send_event(events[choice % events.size])
    _ = desk.press("")
    expect desk.app.has_cell()
      or desk.app.sheet.song.phrases.is_empty()
      or desk.app.sheet.song.takes.is_empty()
  }

  for _ in presses { desk.app.undo() }
  expect desk.app.sheet.song == sketch.song()
}

// The song's ratings in order, leaving out the one in the cell `except`.
fn ratings(song: Song, except: Cursor? = none) -> List<Rating> {
  var found = List<Rating>()
  for at, phrase in song.phrases {
    for source, cell in phrase.cells {
      if cell.rating is some(rating) and except != Cursor { at, source } { found.push(rating) }
    }
  }

  found
}

test "no one key costs a rating but the one at the cursor, and only a digit costs that" (
  sketch: Sketch,
  at: Few,
  source: Few,
) {
  song = sketch.song()
  for code in 0..128 {
    key = Char(u8(code))
    var desk = Desk(copy song)
    desk.app.move_by(at, source)
    cursor = desk.app.cursor
    if key.is_digit() {
      _ = desk.press("{key}")
      expect ratings(desk.app.sheet.song, except: cursor) == ratings(song, except: cursor)
    } else {
      _ = desk.press("{key}".repeat(3))  // A key that's held down repeats.
      expect ratings(desk.app.sheet.song) == ratings(song)
    }
  }
}

test "a song can be entered from nothing" {
  var desk = Desk(Song {})
  expect desk.press("").contains("Press t to add a take.")
  _ = desk.press("aVerse\t{clear}6.5\raChorus\r")
  _ = desk.press("t\ta.wav\tU87\t{clear}92\r93t\r39")
  song = desk.app.sheet.song
  expect song.phrases.map(phrase => (phrase.name, phrase.beats))
    == [("Verse", 6.5), ("Chorus", 6.5)]
  expect song.takes == [
    Take { name: "1", file: "a.wav", microphone: "U87", tempo: 92 },
    Take { name: "2", microphone: "U87", tempo: 92 },
  ]
  expect desk.press("").contains("total 16, 1 splice")
}

test "phrases are inserted, renamed and removed at the cursor" {
  var desk = Desk(song_of(["1", "2"]))
  _ = desk.press("iIntro\r{down}n again\r")
  expect desk.press("{end}xy").contains("Removed the phrase B.")
  expect desk.app.sheet.song.phrases.map(phrase => phrase.name) == ["Intro", "A again"]
  expect desk.app.cursor.at == 1
}

test "a phrase that's added inside a held note is a gap, until one take has the whole note" {
  var desk = Desk(example_song())
  screen = desk.press("{down.repeat(4)}aOh\r")
  expect desk.app.sheet.song.phrases[5].beats == 4 and screen.contains("no comp yet")
  expect body(screen, 8).map(line => line.ends_with("gap"))
    == [false, false, false, false, true, true, true, false]
  expect screen.contains("No take contains it. Sing 5-7 in one go.")

  page = desk.press("{right.repeat(4)}7e")
  expect page.contains("Total 128: 137 in ratings, less 9 for 5 splices")
  expect read_list(page).rows[2].words()
    == "5-7 5 vox_05.wav 0:24.820 0:32.646 0:20.870 1 Hold the door"
  expect check_lines(page)
    == ["Check take 12: phrase 15 is timed through phrase 6, which the take lacks."]
}

test "a file's mark on the last phrase doesn't forbid a splice to a phrase that's added there" {
  var desk = Desk(song_of(["9 1 ~"]))
  expect not desk.press("").contains("┏")
  expect desk.press("aB\r1{right}9").contains("total 16, 1 splice")
}

test "a removal waits for y, and no other key acts on the table meanwhile" {
  (key, question) = each(("x", "Remove the phrase B?"), ("X", "Remove take 2?"))
  song = song_of(["1 2", "3 4"])
  var desk = Desk(song)
  expect desk.press("{down}{right}{key}7{up}{left}\r q").contains(question)
  expect not desk.press(each("n", "\x1b")).contains(question) and not desk.session.has_quit()
  _ = desk.press("y")
  expect desk.app.sheet.song == song and desk.app.form is none
}

// When each phrase starts in each take, by their names.
fn start_times(song: Song) -> Map<(Text, Text), Int> {
  var times = Map<(Text, Text), Int>()
  for at, phrase in song.phrases {
    for source, recording in song.takes {
      times[(phrase.name, recording.name)] = model.start_of(song, at, source)
    }
  }

  times
}

test "no key, even with y after it, moves a time unless the screen said that it might" (
  sketch: Sketch,
  at: Few,
  source: Few,
) {
  set_time_limit(120s)
  song = sketch.song()
  before = start_times(song)
  for code in 0..128 {
    var desk = Desk(copy song)
    desk.app.move_by(at, source)
    is_warned = desk.press("{Char(u8(code))}").contains("later times may move up")
    _ = desk.press("y")
    for cell, start in start_times(desk.app.sheet.song) {
      expect before.get(cell) is some(was) and (start == was or (is_warned and start < was))
    }
  }
}

test "removing a phrase says that later times may move up, and they do" with scenarios {
  with_example(() => {
    program = open("song.json", "Harbor")
    press(program, "{down}x", "Remove the phrase flicker")
    expect screen(program).contains("It counts as never sung, so later times may move up.")
    program.type_text("yq")
    expect program.wait_for_exit(5s) == 0
    rows = read_list(screen(program)).rows
    expect rows.first_where(row => row.begins_with.starts_with("Salt on"))?.time_in == "0:45.689"
  })
}

test "removing a take moves no times, so its question doesn't speak of them" {
  var desk = Desk(song_of(["1 2", "3 4"]))
  screen = desk.press("X")
  expect screen.contains("Remove take 1?") and not screen.contains("later times")
}

test "undoing the removal of a take brings back its pins, and the cursor" with scenarios {
  with_example(() => {
    before = run_with("--print")
    program = open("song.json", "Harbor")
    press(
      program,
      "{right.repeat(11)}Xy",
      "Removed take 12, with its ratings and pins. Press u to undo.",
    )
    expect screen(program).contains("total 120, 3 splices") and screen(program).contains("Take 11,")
    press(program, "u", "Take 12,")
    expect saved_song().phrases[13].pin == 11 and run_with("--print") == before
  })
}

test "there's no question when there's nothing to remove" {
  var desk = Desk(Song {})
  expect not desk.press(each("x", "X")).contains("Remove")
}

test "a new take doesn't get the name of one that's still there" {
  var desk = Desk(song_of(["1 2"]))
  _ = desk.press("Xyt\r")
  expect desk.app.sheet.song.takes.map(recording => recording.name) == ["2", "3"]
}

test "a file may give two takes one name, but their form won't save it" with scenarios {
  var song = example_song()
  song.takes[1].name = "1"
  with_example(() => {
    before = run_with("--print")
    replace_song(song)
    expect run_with("--print") == before

    program = open("song.json", "Harbor")
    press(program, "m\r", "Another take has that name.")
    expect read_file("song.json") == json.encode(song)
    press(program, "a\r", "Take 1a,")
    expect saved_song().takes[..2].map(recording => recording.name) == ["1a", "1"]
  })
}

test "changing a cost or a microphone changes the comp" {
  var desk = Desk(song_of(["9 5", "5 9"]))
  expect desk.press("c\t{clear}0\r").contains("total 18, 1 splice")
  expect desk.press("m\t\tU87\r").contains("total 15, 1 splice")
  expect desk.press("{right}m\t\t u87 \r").contains("total 18, 1 splice")
}

test "Alt-B in a form goes back a word, and what's typed next stays in the form" with scenarios {
  with_song(song_of(["7"]), () => {
    program = open("song.json")
    press(program, "n{clear}Verse end", "Verse end")
    program.type_text("\x1bb2 \rq")
    expect program.wait_for_exit(5s) == 0
    expect saved_song().phrases[0].cells[0].rating == 7
    expect saved_song().phrases[0].name == "Verse 2 end"
  })
}

test "no key with Alt changes the song, or leaves the screen that it's pressed on" with scenarios {
  (keys, shown) = each(("", "add phrase"), ("n", "Length in"), ("x", "Remove"), ("e", "Length 0"))
  with_song(song_of(["7 8", "5 6"]), () => {
    program = open("song.json")
    press(program, keys, shown)
    for code in 32..128 {
      program.type_text("\x1b{Char(u8(code))}")
      _ = tasks.sleep(1s)
      expect saved_song() == song_of(["7 8", "5 6"]) and screen(program).contains(shown)
    }
  })
}

test "each form shows the song's values beside their labels, in order" {
  (key, rows): (Str, List<Str>) = each(
    ("n", ["Name or words Verse", "Length in beats 8", "Rest before, in beats 16"]),
    ("m", ["Name 1", "Audio file a.wav", "Microphone U87", "Tempo in bpm 120"]),
    ("s", ["Starts at, as in 1:05.25 0:07.500"]),
    (
      "c",
      [
        "Title Two lines",
        "Cost of any splice 2",
        "more if the mic changes 3",
        "more for each bpm apart 1",
        "Sing again if rated below 6",
        "Backing tempo 120",
      ],
    ),
  )
  var song = two_lines()
  (song.takes[0].microphone, song.phrases[0].cells[0].cue) = ("U87", 7.5)
  var desk = Desk(song)
  inside = desk.press(key).lines().filter_map(line => line.split_text("│").get(1))
  expect inside[..rows.size].map(line => line.words().list().join(" "))
    == rows.map(row => Text(row))
}

test "a mistake keeps the form open at the field that's wrong, and changes nothing" {
  (keys, message, field) = each(
    ("a \r", "It needs a name.", 0),
    ("n\t{clear}0\r", "A length is", 1),
    ("m{clear}2\r", "Another take has that name.", 0),
    ("m\t\t\t.005\t\r", "A tempo is", 3),
    ("c!\t\t{clear}-1\t\r", "A cost is", 2),
    ("c\t{clear}7\t\t\t0\r", "A rating is", 4),
    ("c!\t\t\t\t\t0\r", "A tempo is", 5),
    ("n!\t\t{each("-1", "10000.01", "0.005", "long")}\r", "A rest is", 2),
    ("{each("n", "a", "i")}!\t\t4\r", "A rest needs a backing tempo.", 2),
  )
  song = song_of(["9 5"])
  var desk = Desk(song)
  expect desk.press(keys).contains(message) and desk.session.focused_name() == "field {field}"
  expect not desk.press("\x1b").contains(message) and desk.app.sheet.song == song
}

test "s sets when a phrase starts in a take, and an empty time goes back to the tempo" {
  var desk = Desk(song_of(["5 5", "5 5"]))
  expect desk.press("s1:02.5\r").contains("1:02.500 (set) to 1:06.500")
  expect desk.press(down).contains("1:06.500 to 1:10.500")
  expect desk.press(right).contains("0:04.000 to 0:08.000")
  expect desk.press("{up}{left}s{clear}soon\r").contains("Type a time such as")
  expect desk.press("{clear}\r").contains("0:00.000 to 0:04.000")
}

test "the table marks weak phrases, gaps and pins that clash, and says why" {
  var desk = Desk(song_of(["4 3", ". .", "9* 9 ~", "9 9*"]))
  screen = desk.press("")
  expect body(screen, 4).map(line => Text(line.cut_last(' ').1 else ""))
    == ["again", "gap", "clash", "clash"]
  expect screen.contains("no comp yet") and screen.contains("No take is rated above 4.")
  expect desk.press(end).contains("No one take suits the pins")
  expect not desk.press("c\t\t\t\t{clear}4\r").contains("again")
}

test "e shows the edit list and ? the keys, and nothing can be marked behind them" {
  (key, text) = each(("e", "Test: edit list"), ("?", "Every change is saved at once."))
  var desk = Desk(song_of(["9 1"]))
  expect desk.press(key).contains(text)
  expect desk.press("5xq").contains("[9]") and not desk.session.has_quit()
}

test "a long edit list scrolls" {
  var desk = Desk(song_of(List.filled(30, "1"[..])))
  expect not desk.press("e").contains(" 30 D")
  expect desk.press(end).contains(" 30 D")
}

test "a large cost isn't covered by the word beside it" {
  var song = song_of(["9 .", ". 1"])
  (song.costs.per_bpm, song.takes[1].tempo) = (1000, 140)
  var desk = Desk(song)
  expect desk.press("").contains("-20002 again")
}

// One thing that the producer does. Each form is filled in and entered.
type Action =
  | move(rows: Few, columns: Few)
  | rate(Rating?)
  | pin
  | hold
  | mute
  | add_phrase(is_after: Bool, Beats, Rest?)
  | change_phrase(Beats, Rest?)
  | remove_phrase
  | add_take(Tempo)
  | change_take(Tempo)
  | remove_take
  | set_start(Cue?)
  | set_costs(Costs, Rating, Tempo?)
  | enter_unchanged(Few)
  | cancel_form(Few)
  | undo
  | redo

type Actions = List<Action> where it.size <= 25

const change_keys: [Str; 4] = ["n", "m", "s", "c"]

fn form_keys(key: Str, values: [Text]) -> Text {
  "{key}{values.map(value => "{clear}{value}").join("\t")}\r"
}

fn typed(number: Hundredths?) -> Text { number.map(value => "{value}") else "" }

fn allowed_rest(song: Song, wanted: Rest?) -> Rest? {
  if song.backing_tempo is none and wanted != 0 { none } else { wanted }
}

// Returns the keys for an action, and makes its change to the song, or returns none if there's
// nothing at the cursor to act on. `name` is one that isn't in use. What the song's own methods do
// is proved, so this is about which one each key calls, where, and with what.
fn act(action: Action, edit song: Song, cursor: Cursor, name: Str) -> Text? {
  Cursor { at, source } = cursor
  has_cell = not song.phrases.is_empty() and not song.takes.is_empty()
  if not has_cell
      and action is not :mute
      and action is not :add_phrase(_, _, _) | :add_take(_) | :set_costs(_, _, _) | :undo | :redo {
    return none
  }

  match action {
    :move(rows, columns) => "{up}{left}{down.repeat(rows)}{right.repeat(columns)}"
    :rate(rating) => {
      song.rate(at, source, rating) catch _ {}
      "{rating else 0}"
    }
    :pin => {
      song.toggle_pin(at, source) catch _ {}
      "p"
    }
    :hold => {
      song.toggle_hold(at) catch _ {}
      "h"
    }
    :mute => {
      if not song.takes.is_empty() { song.toggle_mute(source) }
      "M"
    }
    :add_phrase(is_after, beats, wanted) => {
      rest = allowed_rest(song, wanted)
      song.insert_phrase(
        if is_after and not song.phrases.is_empty() { at + 1 } else { at },
        "V{name}",
        beats,
        if rest == 0 { none } else { rest },
      )
      form_keys(if is_after { "a" } else { "i" }, ["V{name}", "{beats}", typed(rest)])
    }
    :change_phrase(beats, wanted) => {
      rest = allowed_rest(song, wanted)
      (song.phrases[at].name, song.phrases[at].beats) = ("V{name}", beats)
      song.phrases[at].rest = if rest == 0 { none } else { rest }
      form_keys("n", ["V{name}", "{beats}", typed(rest)])
    }
    :remove_phrase => {
      song.remove_phrase(at)
      "xy"
    }
    :add_take(tempo) => {
      song.add_take(Take { name, file: "new.wav", microphone: "C12", tempo })
      form_keys("t", [name, "new.wav", "C12", "{tempo}"])
    }
    :change_take(tempo) => {
      status = song.takes[source].status
      song.takes[source] = Take { name, file: "moved.wav", microphone: "SM7", tempo, status }
      form_keys("m", [name, "moved.wav", "SM7", "{tempo}"])
    }
    :remove_take => {
      song.remove_take(source)
      "Xy"
    }
    :set_start(cue) => {
      song.phrases[at].cells[source].cue = cue
      form_keys("s", [cue.map(seconds => "{seconds}") else ""])
    }
    :set_costs(costs, bar, tempo) => {
      if tempo is not none or song.phrases.all(phrase => phrase.rest is none) {
        song.backing_tempo = tempo
      }

      (song.title, song.costs, song.good_enough) = ("Song", costs, bar)
      form_keys("c", [
        "Song",
        "{costs.splice}",
        "{costs.microphone_change}",
        "{costs.per_bpm}",
        "{bar}",
        typed(song.backing_tempo),
      ])
    }
    :enter_unchanged(which) => "{change_keys[which]}\r"
    // In a form, these keys are only text.
    :cancel_form(which) => "{change_keys[which]}5phMxXu\x1b"
    :undo => "u"
    :redo => "r"
  }
}

test "each key makes its own change and no other, and the screen keeps up" (
  sketch: Sketch,
  actions: Actions,
) {
  var desk = Desk(sketch.song())
  var versions: List<Song> = [sketch.song()], current: Size = 0
  for number, action in actions {
    var song = copy versions[current]
    keys = act(action, edit song, desk.app.cursor, "{10 + number}") else continue
    if song != versions[current] {
      current += 1
      versions.truncate(current)
      versions.push(song)
    }

    if action is :undo and current > 0 { current -= 1 }
    if action is :redo and current + 1 < versions.size { current += 1 }

    frame = desk.frame_after(keys)
    expect desk.app.sheet.song == versions[current] and desk.app.form is none
    if desk.app.has_cell() {
      table_reader.expect_table(frame, versions[current], desk.app.cursor)
    }
  }
}
