// The forms for what takes more than a key: their fields, and how what's typed changes the song.
import unicode
import ./edits
import ./song {
  Beats, Costs, Cue, Hundredths, Points, Rating, Rest, Song, Take, Tempo, decimal_text, usual_beats,
}
import ./timing

// What a form is about. A number is the position of a phrase or a take.
pub type Subject =
  | new_phrase(Size)
  | phrase(Size)
  | new_take
  | old_take(Size)
  | cue(at: Size, source: Size)
  | settings

pub data Field { label: Text, value: Text }
pub data Form { subject: Subject, title: Text, fields: List<Field>, problem: Text = "" }
pub data Mistake { field: Size, message: Text }

// Returns the form, filled in from the song, or none if its subject isn't there.
pub fn Form.about(subject: Subject, song: Song) -> Form? {
  (title, fields): (Text, List<Field>) = match subject {
    :new_phrase(at) => (
      "New phrase",
      phrase_fields("", song.phrases.get(max(at - 1, 0))?.beats else usual_beats, none),
    )
    :phrase(at) => {
      phrase = try song.phrases.get(at)
      ("Phrase {at + 1}", phrase_fields(phrase.name, phrase.beats, phrase.rest))
    }
    :new_take => ("New take", take_fields(next_take(song)))
    :old_take(source) => ("Take", take_fields(try song.takes.get(source)))
    :cue(at, source) => {
      cell = try (try song.phrases.get(at)).cells.get(source)
      value = if cell.cue is some(cue) { timing.text(cue.units) } else { "" }
      (
        "Phrase {at + 1} in take {song.takes[source].name}",
        [Field { label: "Starts at, as in 1:05.25", value }],
      )
    }
    :settings => ("Song and costs", settings_fields(song))
  }

  Form { subject, title, fields }
}

pub fn Form.apply(self, edit song: Song) {
  claim if succeeds { edits.enters_form(old song, song, @subject) }
  claim if succeeds and edits.has_sound_pins(old song) { edits.has_sound_pins(song) }

  match @subject {
    :new_phrase(at) => song.insert_phrase(at, @name(), @beats(1), @rest(2, song))
    :phrase(at) => {
      (song.phrases[at].name, song.phrases[at].beats) = (@name(), @beats(1))
      song.phrases[at].rest = @rest(2, song)
    }
    :new_take => song.add_take(@read_take(song.takes))
    :old_take(source) => {
      entered = @read_take(song.takes[..source] + song.takes[source + 1..])
      song.takes[source] = Take { ..entered, status: song.takes[source].status }
    }
    :cue(at, source) => song.phrases[at].cells[source].cue = @cue(0)
    :settings => {
      song.title = @name()
      song.costs = Costs { splice: @points(1), microphone_change: @points(2), per_bpm: @points(3) }
      song.good_enough = @rating(4)
      song.backing_tempo = @backing_tempo(5, song)
    }
  }
}

fn phrase_fields(name: Str, beats: Beats, rest: Rest?) -> List<Field> {
  [
    Field { label: "Name or words", value: name },
    Field { label: "Length in beats", value: decimal_text(beats) },
    Field { label: "Rest before, in beats", value: text_or_blank(rest) },
  ]
}

fn take_fields(recording: Take) -> List<Field> {
  [
    Field { label: "Name", value: recording.name },
    Field { label: "Audio file", value: recording.file },
    Field { label: "Microphone", value: recording.microphone },
    Field { label: "Tempo in bpm", value: decimal_text(recording.tempo) },
  ]
}

fn settings_fields(song: Song) -> List<Field> {
  [
    Field { label: "Title", value: song.title },
    Field { label: "Cost of any splice", value: "{song.costs.splice}" },
    Field { label: "  more if the mic changes", value: "{song.costs.microphone_change}" },
    Field { label: "  more for each bpm apart", value: "{song.costs.per_bpm}" },
    Field { label: "Sing again if rated below", value: "{song.good_enough}" },
    Field { label: "Backing tempo", value: text_or_blank(song.backing_tempo) },
  ]
}

fn text_or_blank(number: Hundredths?) -> Text { number.map(value => decimal_text(value)) else "" }

// A new take gets a free number, and the microphone and tempo of the one before.
fn next_take(song: Song) -> Take {
  var number = song.takes.size + 1
  while song.takes.any(other => other.name == "{number}") { number += 1 }
  last = song.takes.last() else return Take { name: "{number}" }
  Take { ..last, name: "{number}", file: "" }
}

fn Form.read_take(self, others: [Take]) -> Take {
  name = @name()
  if others.any(other => other.name == name) {
    fail Mistake { field: 0, message: "Another take has that name." }
  }

  // Typing u87 for U87 mustn't be charged as a change of microphone.
  key = unicode.name_key(@text(2))
  known = others.first_where(other => unicode.name_key(other.microphone) == key)
  microphone = if known is some(other) { other.microphone } else { Text(@text(2)) }
  Take { name, file: @text(1), microphone, tempo: @tempo(3) }
}

fn Form.text(self, field: Size) -> Str { unicode.trim(@fields[field].value) }

// Every form that has a name has it first.
fn Form.name(self) -> Text {
  if @text(0).is_empty() { fail Mistake { field: 0, message: "It needs a name." } }
  @text(0)
}

fn Form.points(self, field: Size) -> Points {
  if @text(field).to_int() is some(number) and Points.of(number) is some(points) { return points }
  fail Mistake { field, message: "A cost is a whole number from 0 to 1000." }
}

fn Form.rating(self, field: Size) -> Rating {
  if @text(field).to_int() is some(number) and Rating.of(number) is some(rating) { return rating }
  fail Mistake { field, message: "A rating is from 1 to 9." }
}

fn Form.tempo(self, field: Size) -> Tempo {
  if Hundredths.read(@text(field)) is some(number) and Tempo.of(number) is some(tempo) {
    return tempo
  }

  fail Mistake { field, message: "A tempo is from 1 to 1000, to two decimal places at most." }
}

fn Form.beats(self, field: Size) -> Beats {
  if Hundredths.read(@text(field)) is some(number) and Beats.of(number) is some(beats) {
    return beats
  }

  fail Mistake { field, message: "A length is from 0.01 to 10000 beats." }
}

// An empty field or a 0 removes the rest.
fn Form.rest(self, field: Size, song: Song) -> Rest? {
  if @text(field).is_empty() { return none }
  rest = read_rest(@text(field))
    else fail Mistake { field, message: "A rest is from 0 to 10000 beats, to two decimal places." }
  if rest == 0 { return none }
  if song.backing_tempo is none {
    fail Mistake { field, message: "A rest needs a backing tempo. Set one first, with c." }
  }

  rest
}

fn read_rest(typed: Str) -> Rest? { Rest.of(try Hundredths.read(typed)) }

// An empty field removes the backing tempo.
fn Form.backing_tempo(self, field: Size, song: Song) -> Tempo? {
  if not @text(field).is_empty() { return @tempo(field) }
  if song.phrases.find_where(phrase => phrase.has_rest()) is some(at) {
    fail Mistake { field, message: "The rest before phrase {at + 1} needs a backing tempo." }
  }

  none
}

// An empty field removes the cue.
fn Form.cue(self, field: Size) -> Cue? {
  if @text(field).is_empty() { return none }
  if timing.read_cue(@text(field)) is some(cue) { return cue }
  fail Mistake {
    field,
    message: "Type a time such as 1:05.25, up to 24 hours, or nothing to go by the tempo.",
  }
}
