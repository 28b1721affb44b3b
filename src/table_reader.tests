// Reads the table off a drawn screen as a person would: each take by its heading, and each phrase
// by its number. It knows nothing of the layout, but needs the takes to be named with numbers.
import extra/tui { Frame, Style }
import ./app { Cursor }
import ./comp
import ./model
import ./song { Hundredths, Song }

const take_row = 1
const mic_row = 2
const bpm_row = 3
const rule_row = 4

// What's in one column of one row. A wide character is in two.
data Spot { char: Char, style: Style }

fn spots_of(frame: Frame) -> List<List<Spot>> {
  frame.runs().map(runs => {
    var row = List<Spot>()
    for run in runs {
      for char in run.text.chars {
        row.grow_by(tui.display_width("{char}"), Spot { char, style: run.style })
      }
    }

    row.grow_to(frame.columns, Spot { char: ' ', style: Style {} })
    row
  })
}

fn Spot.is_lit(self) -> Bool { @style.background is not :usual }

// Returns the column and the name of each take that has a heading.
fn headings(row: [Spot]) -> List<(Size, Text)> {
  var found = List<(Size, Text)>()
  for column, spot in row {
    if not spot.char.is_digit() { continue }
    if not row[column - 1].char.is_digit() { found.push((column, "")) }
    found[found.size - 1].1.push_char(spot.char)
  }

  found
}

// Checks that the screen shows an unbroken part of this song's table with the cursor in it, that
// just the comp's cells are highlighted, that each row and column has its marks, and that it says
// how much is out of sight.
pub fn expect_table(frame: Frame, song: Song, cursor: Cursor) {
  (spots, lines) = (spots_of(frame), frame.text().lines().map(line => Text(line)))
  columns = headings(spots[take_row])
  first_take =
    song.takes.find_where(recording => recording.name == columns[0].1) else panic("it's named")
  end_take = first_take + columns.size
  expect columns.map(((_, name)) => name)
    == song.takes[first_take..end_take].map(recording => recording.name)

  for index, (column, _) in columns {
    expect (spots[mic_row][column].char == '×')
      == (song.takes[first_take + index].status is not none)
  }

  numbers = phrase_numbers(lines[rule_row + 1..])
  (first, end) = (numbers[0] - 1, numbers[0] - 1 + numbers.size)
  expect numbers == List.filled_by(numbers.size, row => first + row + 1)
  expect first <= cursor.at < end and first_take <= cursor.source < end_take

  margin_column =
    spots[bpm_row].find_where(spot => spot.char == 'c') else panic("the margin has a heading")
  path = comp.best(song)?.path
  weak = model.to_sing_again(song, path)
  for at in first..end {
    row = spots[rule_row + 1 + at - first]
    var lit = 0
    for index, (column, _) in columns {
      source = first_take + index
      is_chosen = path is some(chosen) and chosen[at] == source
      is_selected = cursor == Cursor { at, source }
      [before, digit, after, star] = row[column - 1..column + 3] else panic("that's four")
      expect "{digit.char}"
        == (song.phrases[at].cells[source].rating.map(rating => "{rating}") else "·")
      expect (before.char == '[') == is_chosen and (after.char == ']') == is_chosen
      expect (star.char == '*') == (song.phrases[at].pin == source)

      // The cursor is drawn in reverse, in place of the color.
      for spot in [before, digit, after] {
        expect spot.style.reverse == is_selected
          and spot.is_lit() == (is_chosen and not is_selected)
      }

      if digit.is_lit() { lit += 3 }
    }

    expect row.count(spot => spot.is_lit()) == lit
    expect (row[0].char is '┏' | '┃') == (song.phrases[at].is_held and at + 1 < song.phrases.size)

    first_word = lines[rule_row + 1 + at - first].cut_text("{at + 1} ").1?.words().first()
    expect rest_in(first_word else "") == (song.phrases[at].rest else 0)

    margin = row[margin_column..].map(spot => "{spot.char}").join("")
    expect margin.words().map(word => Text(word)) == margin_words(song, path, at, weak.has(at))
  }

  for (arrow, count) in [
    ("↑", first),
    ("↓", song.phrases.size - end),
    ("←", first_take),
    ("→", song.takes.size - end_take),
  ] {
    expect lines[rule_row].contains(arrow) == (count > 0)
    expect count == 0 or lines[rule_row].contains("{arrow} {count} more")
  }
}

// Reads a rest such as (16). Any other word is the start of a name.
fn rest_in(word: Str) -> Hundredths? {
  beats = word.strip_prefix("(") else return 0
  Hundredths.read(try beats.strip_suffix(")"))
}

fn margin_words(song: Song, path: List<Size>?, at: Size, is_weak: Bool) -> List<Text> {
  var words = List<Text>()
  if path is some(chosen) and at > 0 and chosen[at - 1] != chosen[at] {
    words.push("{-model.splice_cost(song, at, chosen[at - 1], chosen[at])}")
  }

  if model.has_clash(song, at) {
    words.push("clash")
  } else if model.is_missing(song, at) {
    words.push("gap")
  } else if is_weak {
    words.push("again")
  }

  words
}

// The numbers of the rows down to the line below the table.
fn phrase_numbers(lines: [Text]) -> List<Int> {
  end = lines.find_where(line => line.starts_with("─")) else panic("a line ends the table")
  lines[..end].filter_map(line => line.words().filter_map(word => word.to_int()).first())
}
