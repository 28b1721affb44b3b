// Where each phrase lies in a take's recording, and on the backing track. Times here are in
// milliseconds.
import ./rules
import ./song { Cue, Seconds, Song, Tempo }

pub data Span { start: Int, end: Int }

// Returns a span for each phrase.
//
// A phrase starts where `counted_spans` puts it. It ends where the next starts, but if the take
// lacks the next one or goes back for it, it just runs for its own beats. With a backing tempo, it
// only runs longer than those if it's held.
pub fn spans(song: Song, source: Size) -> List<Span> {
  require source < song.takes.size

  claim result.size == song.phrases.size and are_spans(result, song, source)

  // A phrase starts just when the producer said that it does, and never before the recording.
  claim every at, span in result {
    span.start >= 0
      and (song.phrases[at].cells[source].cue is not some(cue) or span.start == cue.units)
  }

  // Unless the take goes back, nothing that was sung between two phrases is heard twice. Nor is it
  // dropped, except at a rest or a start time, where there's a backing tempo and no held note.
  claim every at in 1..result.size {
    if rules.contains(song, at, source) and not rules.goes_back(song, at, source) {
      result[at - 1].end == result[at].start
        or (result[at - 1].end < result[at].start and rules.is_placed_afresh(song, at, source))
    }
  }

  var found = counted_spans(song, source)
  spec counted = found
  for at, phrase in song.phrases {
    // The phrases before the latest one have their ends. The others are still as they were counted.
    invariant found.size == counted.size and every other, span in found {
      span.start == counted[other].start
        and span.end
          == if other < at - 1 { rules.end_time(song, other, source) } else { counted[other].end }
    }

    if at == 0 or phrase.cells[source].rating is none { continue }
    if goes_back(song, at, source, found[at - 1]) { continue }
    runs_on = song.backing_tempo is none or song.phrases[at - 1].is_held
    if runs_on or found[at].start < found[at - 1].end { found[at - 1].end = found[at].start }
  }

  found
}

// Whether a phrase is set to start no later than the one before, as a chorus that's used twice is.
// That never parts a held note.
pub fn goes_back(song: Song, at: Size, source: Size, before: Span) -> Bool {
  song.can_cut_before(at)
    and song.phrases[at].cells[source].cue is some(cue)
    and cue.units <= before.start
}

pub spec fn are_spans(found: [Span], song: Song, source: Size) -> Bool {
  every at, span in found {
    span.start == rules.start_time(song, at, source)
      and span.end == rules.end_time(song, at, source)
  }
}

// Returns the span that each phrase would have with no start time on the next one.
//
// A phrase starts at its cue, if it has one. The others are counted on from the latest cue, or from
// the start of the recording, at the take's tempo, through any rests.
pub fn counted_spans(song: Song, source: Size) -> List<Span> {
  require source < song.takes.size

  claim result.size == song.phrases.size and are_counted_spans(result, song, source)
  claim every span in result { span.start >= 0 }

  tempo = song.takes[source].tempo
  var found = List<Span>(), anchor = 0, hundredths = 0
  for at, phrase in song.phrases {
    invariant found.size == at and hundredths >= 0 and anchor >= 0
    invariant anchor == rules.latest_cue(song, at - 1, source)
    invariant hundredths == rules.beats_since_cue(song, at - 1, source) + rules.beats(song, at - 1)

    hundredths += phrase.rest_beats().units
    if phrase.cells[source].cue is some(cue) { (anchor, hundredths) = (cue.units, 0) }

    // Measuring both ends from the anchor keeps rounding from adding up.
    start = anchor + duration(hundredths, tempo)
    hundredths += phrase.beats.units
    end = anchor + duration(hundredths + held_rest(song, at, source), tempo)
    found.push(Span { start, end })
  }

  found
}

pub spec fn are_counted_spans(found: [Span], song: Song, source: Size) -> Bool {
  every at, span in found {
    span.start == rules.start_time(song, at, source)
      and span.end - span.start == rules.counted_length(song, at, source)
  }
}

// The hundredths of a beat of rest that this phrase's last note is held through.
fn held_rest(song: Song, at: Size, source: Size) -> Int {
  next = song.phrases.get(at + 1) else return 0
  if not song.phrases[at].is_held or next.cells[source].rating is none { return 0 }
  next.rest_beats().units
}

// Returns each phrase's span on a backing track with this tempo.
pub fn backing_spans(song: Song, tempo: Tempo) -> List<Span> {
  claim result.size == song.phrases.size and are_on_their_beats(result, song, tempo)

  var found = List<Span>(), hundredths = 0
  for at, phrase in song.phrases {
    invariant hundredths == rules.song_beats(song, at) and hundredths >= 0

    hundredths += phrase.rest_beats().units
    start = duration(hundredths, tempo)
    hundredths += phrase.beats.units
    found.push(Span { start, end: duration(hundredths, tempo) })
  }

  found
}

pub spec fn are_on_their_beats(found: [Span], song: Song, tempo: Tempo) -> Bool {
  every at, span in found {
    span.start == rules.duration_at(tempo, rules.song_beats(song, at) + rules.rest(song, at))
      and span.end == rules.duration_at(tempo, rules.song_beats(song, at + 1))
  }
}

// How long so many hundredths of a beat last, to the nearest millisecond.
fn duration(hundredths: Int, tempo: Tempo) -> Int {
  require hundredths >= 0

  claim result == (2 * hundredths * 60_000 + tempo.units) / (2 * tempo.units)

  // It's out by half a millisecond at most.
  claim 2 * (result * tempo.units - hundredths * 60_000).abs() <= tempo.units

  (hundredths * 60_000 + tempo.units / 2) / tempo.units
}

// Writes a time as 1:05.250, or as 1:02:05.250 from an hour on.
pub fn text(ms: Int) -> Text {
  minutes = ms / 60_000
  seconds = "{(ms / 1000 % 60).zero_pad(2)}.{(ms % 1000).zero_pad(3)}"
  if minutes < 60 {
    "{minutes}:{seconds}"
  } else {
    "{minutes / 60}:{(minutes % 60).zero_pad(2)}:{seconds}"
  }
}

// Reads a time such as 65.25, 1:05.25 or 0:01:05.25.
pub fn read_cue(typed: Str) -> Cue? {
  parts = typed.split(':').list()
  if parts.size > 3 { return none }

  var ms = 0
  for at, part in parts {
    if not (try part.get(0)).is_digit() { return none }
    if at + 1 < parts.size and part.has('.') { return none }
    number = try Cue.of(try Seconds.read(part))
    if at > 0 and number >= 60 { return none }
    ms = ms * 60 + number.units
  }

  Cue.of(Seconds.units(ms))
}
