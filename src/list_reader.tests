// Reads an edit list back as a person would, from what's printed or from the screen. Each cell is
// found under its heading. It calls none of the program's code.

// A cell that's blank, or whose column isn't there, is empty.
pub data Row {
  phrases: Text,
  take_name: Text,
  file: Text,
  time_in: Text,
  time_out: Text,
  at: Text,
  speed: Text = "",
  cost: Text = "",
  begins_with: Text,
}

// `checks` has every line between Length and the advice.
pub data PrintedList { total: Int, splices: Int, rows: List<Row>, length: Text, checks: List<Text> }

pub fn read_list(printed: Str) -> PrintedList {
  lines = lines_of_list(printed)
  [summary, headings, ..] = lines else panic("a list has a total and headings")
  ["Total", total, .., splices, _] = summary.words().list() else panic("the total comes first")
  end = lines.find_where(line => line.starts_with("Length ")) else panic("a list has a length")
  PrintedList {
    total: total.trim_suffix(":").to_int() else panic("the total is a number"),
    splices: splices.to_int() else panic("the splices are counted"),
    rows: lines[2..end].map(line => read_row(headings, line)),
    length: lines[end].trim_prefix("Length "),
    checks: copy lines[end + 1..],
  }
}

// The lines between the heading and the advice that aren't blank. If there's no list, they say why.
pub fn lines_of_list(printed: Str) -> List<Text> {
  lines = printed.lines().filter(line => not line.is_empty()).map(line => Text(line))
  title = lines.find_where(line => line.ends_with(": edit list")) else panic("it has a heading")
  first = if lines[title + 1].starts_with("Muted: ") { title + 2 } else { title + 1 }
  advice = lines.find_where(line => line is "Worth singing again" | "Nothing needs singing again.")
  copy lines[first..advice else panic("the advice comes last")]
}

// The Check lines in any text, such as a screen or standard error.
pub fn check_lines(text: Str) -> List<Text> {
  text.lines().filter(line => line.starts_with("Check")).map(line => Text(line))
}

// Each clip's phrases, take, In, Out and At.
pub fn clips_in(printed: Str) -> List<Text> {
  read_list(printed).rows.map(row => {
    "{row.phrases} {row.take_name} {row.time_in} {row.time_out} {row.at}"
  })
}

// The cells that aren't blank, with one space between them.
pub fn Row.words(self) -> Text {
  cells = [@phrases, @take_name, @file, @time_in, @time_out, @at, @speed, @cost, @begins_with]
  cells.filter(cell => not cell.is_empty()).join(" ")
}

// Only the last column may have characters that aren't ASCII.
fn read_row(headings: Str, line: Str) -> Row {
  row = Row {
    phrases: starting_under("Phrases", headings, line),
    take_name: starting_under("Take", headings, line),
    file: starting_under("File", headings, line),
    time_in: ending_under("In", headings, line),
    time_out: ending_under("Out", headings, line),
    at: ending_under("At", headings, line),
    speed: if headings.contains("Speed") { ending_under("Speed", headings, line) } else { "" },
    cost: ending_under("Cost", headings, line),
    begins_with: starting_under("Begins with", headings, line),
  }

  expect row.words() == line.words().list().join(" ")
  row
}

fn starting_under(heading: Str, headings: Str, line: Str) -> Text {
  from_heading = line[column_of(heading, headings)..]
  if from_heading.starts_with(" ") { "" } else { from_heading.cut_text("  ").0 }
}

fn ending_under(heading: Str, headings: Str, line: Str) -> Text {
  line[..column_of(heading, headings) + heading.size].cut_last(' ').1 else ""
}

fn column_of(heading: Str, headings: Str) -> Size {
  headings.find_bytes(heading) else panic("the column has a heading")
}

// Reads 1:05.250 or 1:02:05.250 as milliseconds.
pub fn read_time(printed: Str) -> Int {
  (clock, some(fraction)) = printed.cut('.') else panic("a time has a point")
  expect fraction.size == 3

  var seconds = 0
  for at, part in clock.split(':').list() {
    number = part.to_int() else panic("a time is made of numbers")
    expect at == 0 or (part.size == 2 and number < 60)
    seconds = seconds * 60 + number
  }

  seconds * 1000 + (fraction.to_int() else panic("a time ends in a number"))
}
