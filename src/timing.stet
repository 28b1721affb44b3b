// Where each phrase lies in a take's recording. Times here are in milliseconds.
import ./song { Cue, Seconds, Song, Tempo }

pub data Span { start: Int, end: Int }

// Returns a span for each phrase.
//
// A phrase starts at its cue, if it has one. The others are counted on from the latest cue, or from
// the start of the recording, at the take's tempo. A phrase ends where the next starts, but if the
// take lacks the next one, it just runs for its own beats.
pub fn spans(song: Song, source: Size) -> List<Span> {
  claim result.size == song.phrases.size

  tempo = song.takes[source].tempo
  var found = List<Span>(), anchor = 0, hundredths = 0
  for at, phrase in song.phrases {
    cell = phrase.cells[source]
    if cell.cue is some(cue) {
      (anchor, hundredths) = (cue.units, 0)
      if at > 0 and cell.rating is not none { found[at - 1].end = anchor }
    }

    // Measuring both ends from the anchor keeps rounding from adding up.
    start = anchor + duration(hundredths, tempo)
    hundredths += phrase.beats.units
    found.push(Span { start, end: anchor + duration(hundredths, tempo) })
  }

  found
}

// How long so many hundredths of a beat last, to the nearest millisecond.
fn duration(hundredths: Int, tempo: Tempo) -> Int {
  (hundredths * 60_000 + tempo.units / 2) / tempo.units
}

// Writes a time as 1:05.250, or as 1:02:05.250 from an hour on.
pub fn text(ms: Int) -> Text {
  minutes = ms / 60_000
  seconds = "{(ms / 1000 % 60).zero_pad(2)}.{(ms % 1000).zero_pad(3)}"
  if minutes < 60 {
    "{minutes}:{seconds}"
  } else {
    "{minutes / 60}:{(minutes % 60).zero_pad(2)}:{seconds}"
  }
}

// Reads a time such as 65.25, 1:05.25 or 0:01:05.25.
pub fn read_cue(typed: Str) -> Cue? {
  parts = typed.split(':').list()
  if parts.size > 3 { return none }

  var ms = 0
  for at, part in parts {
    if not (try part.get(0)).is_digit() { return none }
    if at + 1 < parts.size and part.has('.') { return none }
    number = try Cue.of(try Seconds.read(part))
    if at > 0 and number >= 60 { return none }
    ms = ms * 60 + number.units
  }

  Cue.of(Seconds.units(ms))
}
