// A song's phrases and takes, and all that the producer has noted about them.
//
// Four names mean the same throughout the program:
// - `at` is a phrase's position in the song, counted from 0.
// - `source` is a take's position, and `recording` is the Take itself. Neither is called `take`,
//   because Stet reserves that word.
// - A `cue` is what the screen calls a start time. It has that name in the song's file, so it
//   stays.
import json { Json }
import ./edits
import ./rules

// A rating is one key. The other bounds are far past any real song, and keep the sums small.
pub type Rating = Int where 1 <= it <= 9
pub type Points = Int where 0 <= it <= 1000
pub type Hundredths = Decimal(2)
pub type Tempo = Hundredths where 1 <= it <= 1000  // in beats a minute
pub type Beats = Hundredths where 0.01 <= it <= 10_000
pub type Rest = Hundredths where 0 <= it <= 10_000  // in beats
pub type Seconds = Decimal(3)
pub type Cue = Seconds where 0 <= it <= 86_400

pub const usual_beats: Beats = 8

// A muted take is set aside. It keeps all that's noted about it, but supplies no phrase.
pub type Status = | muted

pub data Take {
  name: Text,
  file: Text = "",
  microphone: Text = "",
  tempo: Tempo = 120,
  // Unlike a Bool, this is left out of the file unless the take is muted.
  status: Status? = none,
}

// One phrase in one take. Without a rating, the take doesn't contain the phrase. A cue says
// when the phrase starts in the take's recording.
pub data Cell { rating: Rating? = none, cue: Cue? = none }

pub data Phrase {
  name: Text,
  beats: Beats = usual_beats,
  // The silence before this phrase. None means the same as 0, and is left out of the file.
  rest: Rest? = none,
  // A note is held from this phrase into the next, so no splice can fall between them.
  is_held: Bool = false,
  // The position of the take that has to supply this phrase.
  pin: Size? = none,
  // One for each take.
  cells: List<Cell>,
}

// What a splice costs, in the same points as the ratings.
pub data Costs { splice: Points = 2, microphone_change: Points = 3, per_bpm: Points = 1 }

pub data Song {
  title: Text = "Untitled",
  costs: Costs = Costs {},
  // A phrase whose chosen take is rated below this is worth singing again.
  good_enough: Rating = 6,
  // The tempo of the track that the comp is laid on. Without one, the clips go end to end.
  backing_tempo: Tempo? = none,
  takes: List<Take> = [],
  phrases: List<Phrase> = [],
}
  where phrases.all(phrase => phrase.cells.size == takes.size),
    "a phrase needs a cell for each take",
    phrases.all(phrase => phrase.pin is not some(pin) or pin < takes.size),
    "a pin has to name a take",
    backing_tempo is not none or phrases.all(phrase => not phrase.has_rest()),
    "a rest needs a backing tempo"

pub Song is Json { is_saved = true }

pub fn Take.is_muted(self) -> Bool { @status is some(:muted) }

pub fn Phrase.rest_beats(self) -> Rest { @rest else 0 }

pub fn Phrase.has_rest(self) -> Bool { @rest_beats() > 0 }

// Whether no note is held into this phrase. That's so at both ends of the song.
pub fn Song.can_cut_before(self, at: Size) -> Bool {
  at == 0 or at >= @phrases.size or not @phrases[at - 1].is_held
}

pub fn decimal_text(number: Hundredths) -> Text { number.text().without_trailing_zeros() }

// Writes the phrases from `first` up to `end` as the producer numbers them, as in 4-6.
pub fn phrase_numbers(first: Size, end: Size) -> Text {
  if end == first + 1 { "{end}" } else { "{first + 1}-{end}" }
}

pub table Refusal | message: Str {
  pinned          | "This phrase is pinned to this take. Unpin it first, with p."
  not_contained   | "This take doesn't contain this phrase. Rate it first."
  last_phrase     | "No phrase comes after this one, so there's no boundary to mark."
}

// A rating of none says that the take doesn't contain the phrase.
pub fn Song.rate(edit self, at: Size, source: Size, rating: Rating?) {
  require at < @phrases.size, source < @takes.size

  claim fails == (rating is none and (old @phrases)[at].pin == source)
  claim if fails { self == old self } else { edits.rates(old self, self, at, source, rating) }
  claim if edits.has_sound_pins(old self) { edits.has_sound_pins(self) }

  if rating is none and @phrases[at].pin == source { fail Refusal.pinned }
  @phrases[at].cells[source].rating = rating
}

pub fn Song.toggle_pin(edit self, at: Size, source: Size) {
  require at < @phrases.size, source < @takes.size

  claim fails
    == ((old @phrases)[at].pin != source and (old @phrases)[at].cells[source].rating is none)
  claim if fails { self == old self } else { edits.toggles_pin(old self, self, at, source) }
  claim if edits.has_sound_pins(old self) { edits.has_sound_pins(self) }

  if @phrases[at].pin == source {
    @phrases[at].pin = none
  } else {
    if @phrases[at].cells[source].rating is none { fail Refusal.not_contained }
    @phrases[at].pin = source
  }
}

// Marks or clears the boundary after this phrase.
pub fn Song.toggle_hold(edit self, at: Size) {
  require at < @phrases.size

  claim fails == (at + 1 == (old @phrases).size)
  claim if fails { self == old self } else { edits.toggles_hold(old self, self, at) }
  claim if edits.has_sound_pins(old self) { edits.has_sound_pins(self) }

  if at + 1 == @phrases.size { fail Refusal.last_phrase }
  @phrases[at].is_held = not @phrases[at].is_held
}

pub fn Song.toggle_mute(edit self, source: Size) {
  require source < @takes.size

  claim edits.toggles_mute(old self, self, source)
  claim if edits.has_sound_pins(old self) { edits.has_sound_pins(self) }

  @takes[source].status = if @takes[source].is_muted() { none } else { :muted }
}

// A phrase that's put inside a held note is held on both sides, so that no mark is lost.
pub fn Song.insert_phrase(edit self, at: Size, name: Str, beats: Beats, rest: Rest? = none) {
  require at <= @phrases.size, rest is none or @backing_tempo is not none

  claim edits.inserts_phrase(old self, self, at)
  claim @phrases[at].name == name and @phrases[at].beats == beats and @phrases[at].rest == rest

  // No held note that the producer didn't see appears, and none that he saw is lost.
  claim every was in 0..(old @phrases).size {
    rules.is_tied_to_next(self, if was < at { was } else { was + 1 })
      == rules.is_tied_to_next(old self, was)
  }

  claim if edits.has_sound_pins(old self) { edits.has_sound_pins(self) }

  // A file may mark the last phrase as held. That isn't shown, and mustn't start to count now.
  if at > 0 and at == @phrases.size { @phrases[at - 1].is_held = false }

  cells = List.filled(@takes.size, Cell {})
  @phrases.insert(at, Phrase { name, beats, rest, is_held: not @can_cut_before(at), cells })
}

// The next phrase takes over its place in each recording, its rest, and any note that was held into
// it.
pub fn Song.remove_phrase(edit self, at: Size) {
  require at < @phrases.size

  claim edits.removes_phrase(old self, self, at)
  claim if edits.has_sound_pins(old self) { edits.has_sound_pins(self) }

  removed = @phrases.remove(at)
  if at < @phrases.size {
    if not @phrases[at].has_rest() { @phrases[at].rest = removed.rest }

    spec next = @phrases[at]
    for source, cell in removed.cells {
      // The takes before this one have handed their start times on.
      invariant every other, was in next.cells {
        @phrases[at].cells[other].cue
          == if other < source and was.cue is none { removed.cells[other].cue } else { was.cue }
      }

      if @phrases[at].cells[source].cue is none { @phrases[at].cells[source].cue = cell.cue }
    }
  }

  if at > 0 and at == @phrases.size { @phrases[at - 1].is_held = false }
}

pub fn Song.add_take(edit self, take added: Take) {
  claim edits.adds_take(old self, self) and @takes.last() == added
  claim if edits.has_sound_pins(old self) { edits.has_sound_pins(self) }

  phrases = @phrases.map(phrase => Phrase { ..phrase, cells: phrase.cells + [Cell {}] })
  self = Song { ..self, takes: @takes + [added], phrases }
}

pub fn Song.remove_take(edit self, source: Size) {
  require source < @takes.size

  claim edits.removes_take(old self, self, source)
  claim if edits.has_sound_pins(old self) { edits.has_sound_pins(self) }

  var takes = copy @takes
  takes.remove(source)

  // allow(slow-guard): Checking each phrase takes less time than rebuilding it just did.
  self = Song { ..self, takes, phrases: @phrases.map(phrase => phrase.without_take(source)) }
}

fn Phrase.without_take(self, source: Size) -> Phrase {
  var cells = copy @cells
  cells.remove(source)
  pin: Size? = match @pin {
    some(pinned) if pinned < source => pinned
    some(pinned) if pinned > source => pinned - 1
    else => none
  }

  Phrase { ..self, cells, pin }
}

// The rating of a cell that's on a comp's path.
pub fn Song.chosen_rating(self, at: Size, source: Size) -> Rating {
  @phrases[at].cells[source].rating else panic("a comp only uses takes that contain the phrase")
}
