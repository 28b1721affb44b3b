// The forms for what takes more than a key: their fields, and how what's typed changes the song.
import unicode
import ./edits
import ./song {
  Beats, Costs, Cue, Hundredths, Points, Rating, Rest, Song, Take, Tempo, decimal_text, usual_beats,
}
import ./timing

// What a form is about. A number is the position of a phrase or a take.
pub type Subject =
  | new_phrase(Size)
  | phrase(Size)
  | new_take
  | old_take(Size)
  | cue(at: Size, source: Size)
  | settings

pub table FieldName | label: Str {
  phrase_name       | "Name or words"
  beats             | "Length in beats"
  rest              | "Rest before, in beats"
  take_name         | "Name"
  file              | "Audio file"
  microphone        | "Microphone"
  tempo             | "Tempo in bpm"
  cue               | "Starts at, as in 1:05.25"
  title             | "Title"
  splice_cost       | "Cost of any splice"
  microphone_cost   | "  more if the mic changes"
  bpm_cost          | "  more for each bpm apart"
  good_enough       | "Sing again if rated below"
  backing_tempo     | "Backing tempo"
}

pub data Field { name: FieldName, value: Text }
pub data Form { subject: Subject, title: Text, fields: List<Field>, problem: Text = "" }
pub data Mistake { field: FieldName, message: Text }

// Returns the form, filled in from the song, or none if its subject isn't there.
pub fn Form.about(subject: Subject, song: Song) -> Form? {
  (title, fields): (Text, List<Field>) = match subject {
    :new_phrase(at) => (
      "New phrase",
      phrase_fields("", song.phrases.get(max(at - 1, 0))?.beats else usual_beats, none),
    )
    :phrase(at) => {
      phrase = try song.phrases.get(at)
      ("Phrase {at + 1}", phrase_fields(phrase.name, phrase.beats, phrase.rest))
    }
    :new_take => ("New take", take_fields(next_take(song)))
    :old_take(source) => ("Take", take_fields(try song.takes.get(source)))
    :cue(at, source) => {
      cell = try (try song.phrases.get(at)).cells.get(source)
      value = if cell.cue is some(cue) { timing.text(cue.units) } else { "" }
      ("Phrase {at + 1} in take {song.takes[source].name}", [Field { name: :cue, value }])
    }
    :settings => ("Song and costs", settings_fields(song))
  }

  Form { subject, title, fields }
}

pub fn Form.apply(self, edit song: Song) {
  claim if succeeds { edits.enters_form(old song, song, @subject) }
  claim if succeeds and edits.has_sound_pins(old song) { edits.has_sound_pins(song) }

  match @subject {
    :new_phrase(at) => song.insert_phrase(at, @name(:phrase_name), @beats(), @rest(song))
    :phrase(at) => {
      (song.phrases[at].name, song.phrases[at].beats) = (@name(:phrase_name), @beats())
      song.phrases[at].rest = @rest(song)
    }
    :new_take => song.add_take(@read_take(song.takes))
    :old_take(source) => {
      entered = @read_take(song.takes[..source] + song.takes[source + 1..])
      song.takes[source] = Take { ..entered, status: song.takes[source].status }
    }
    :cue(at, source) => song.phrases[at].cells[source].cue = @cue()
    :settings => {
      song.title = @name(:title)
      song.costs = Costs {
        splice: @points(:splice_cost),
        microphone_change: @points(:microphone_cost),
        per_bpm: @points(:bpm_cost),
      }

      song.good_enough = @good_enough()
      song.backing_tempo = @backing_tempo(song)
    }
  }
}

fn phrase_fields(name: Str, beats: Beats, rest: Rest?) -> List<Field> {
  [
    Field { name: :phrase_name, value: name },
    Field { name: :beats, value: decimal_text(beats) },
    Field { name: :rest, value: text_or_blank(rest) },
  ]
}

fn take_fields(recording: Take) -> List<Field> {
  [
    Field { name: :take_name, value: recording.name },
    Field { name: :file, value: recording.file },
    Field { name: :microphone, value: recording.microphone },
    Field { name: :tempo, value: decimal_text(recording.tempo) },
  ]
}

fn settings_fields(song: Song) -> List<Field> {
  [
    Field { name: :title, value: song.title },
    Field { name: :splice_cost, value: "{song.costs.splice}" },
    Field { name: :microphone_cost, value: "{song.costs.microphone_change}" },
    Field { name: :bpm_cost, value: "{song.costs.per_bpm}" },
    Field { name: :good_enough, value: "{song.good_enough}" },
    Field { name: :backing_tempo, value: text_or_blank(song.backing_tempo) },
  ]
}

fn text_or_blank(number: Hundredths?) -> Text { number.map(value => decimal_text(value)) else "" }

// A new take gets a free number, and the microphone and tempo of the one before.
fn next_take(song: Song) -> Take {
  var number = song.takes.size + 1
  while song.takes.any(other => other.name == "{number}") { number += 1 }
  last = song.takes.last() else return Take { name: "{number}" }
  Take { ..last, name: "{number}", file: "" }
}

fn Form.read_take(self, others: [Take]) -> Take {
  name = @name(:take_name)
  if others.any(other => other.name == name) {
    fail Mistake { field: :take_name, message: "Another take has that name." }
  }

  // Typing u87 for U87 mustn't be charged as a change of microphone.
  key = unicode.name_key(@text(:microphone))
  known = others.first_where(other => unicode.name_key(other.microphone) == key)
  microphone = if known is some(other) { other.microphone } else { Text(@text(:microphone)) }
  Take { name, file: @text(:file), microphone, tempo: @tempo(:tempo) }
}

pub fn Form.position_of(self, name: FieldName) -> Size {
  @fields.find_where(field => field.name == name) else panic("a form has its subject's fields")
}

fn Form.text(self, field: FieldName) -> Str { unicode.trim(@fields[@position_of(field)].value) }

fn Form.name(self, field: FieldName) -> Text {
  if @text(field).is_empty() { fail Mistake { field, message: "It needs a name." } }
  @text(field)
}

fn Form.points(self, field: FieldName) -> Points {
  if @text(field).to_int() is some(number) and Points.of(number) is some(points) { return points }
  fail Mistake { field, message: "A cost is a whole number from 0 to 1000." }
}

fn Form.good_enough(self) -> Rating {
  if @text(:good_enough).to_int() is some(number) and Rating.of(number) is some(rating) {
    return rating
  }

  fail Mistake { field: :good_enough, message: "A rating is from 1 to 9." }
}

fn Form.tempo(self, field: FieldName) -> Tempo {
  if Hundredths.read(@text(field)) is some(number) and Tempo.of(number) is some(tempo) {
    return tempo
  }

  fail Mistake { field, message: "A tempo is from 1 to 1000, to two decimal places at most." }
}

fn Form.beats(self) -> Beats {
  if Hundredths.read(@text(:beats)) is some(number) and Beats.of(number) is some(beats) {
    return beats
  }

  fail Mistake { field: :beats, message: "A length is from 0.01 to 10000 beats." }
}

// An empty field or a 0 removes the rest.
fn Form.rest(self, song: Song) -> Rest? {
  if @text(:rest).is_empty() { return none }
  rest = read_rest(@text(:rest)) else fail Mistake {
    field: :rest,
    message: "A rest is from 0 to 10000 beats, to two decimal places.",
  }

  if rest == 0 { return none }
  if song.backing_tempo is none {
    fail Mistake { field: :rest, message: "A rest needs a backing tempo. Set one first, with c." }
  }

  rest
}

fn read_rest(typed: Str) -> Rest? { Rest.of(try Hundredths.read(typed)) }

// An empty field removes the backing tempo.
fn Form.backing_tempo(self, song: Song) -> Tempo? {
  // No rest is left without a backing tempo. With this, Song needn't check each phrase again.
  claim if succeeds and result is none { song.phrases.all(phrase => not phrase.has_rest()) }

  if not @text(:backing_tempo).is_empty() { return @tempo(:backing_tempo) }
  if song.phrases.find_where(phrase => phrase.has_rest()) is some(at) {
    fail Mistake {
      field: :backing_tempo,
      message: "The rest before phrase {at + 1} needs a backing tempo.",
    }
  }

  none
}

// An empty field removes the cue.
fn Form.cue(self) -> Cue? {
  if @text(:cue).is_empty() { return none }
  if timing.read_cue(@text(:cue)) is some(cue) { return cue }
  fail Mistake {
    field: :cue,
    message: "Type a time such as 1:05.25, up to 24 hours, or nothing to go by the tempo.",
  }
}
