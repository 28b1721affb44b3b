// The edit list: where each clip is cut from and where it goes, or else why there's no list. Times
// are in milliseconds.
part proofs/edit_list

import ./clips { Clip }
import ./comp { Comp }
import ./rules
import ./sheet { Sheet }
import ./song { Song, Tempo, phrase_numbers }
import ./timing { Span }

// `span` is the clip's place in its take's recording, and `position` is its place in the comp.
pub data Entry { clip: Clip, span: Span, position: Int }

// `spans` has each take's, which the Check lines need too.
pub data EditList { entries: List<Entry>, length: Int, spans: List<List<Span>> }

// Why a song isn't ready to be cut, in sentences for the producer.
pub data NotReady { reasons: List<Text> }

pub fn of_sheet(sheet: Sheet) -> (Comp, EditList) {
  claim if succeeds {
    sheet.comp == result.0 and is_list_of(result.1, sheet.song, result.0.path)
  }

  // Nothing from a muted take is in the list.
  claim if succeeds {
    every entry in result.1.entries { sheet.song.takes[entry.clip.source].status is none }
  }

  song = sheet.song
  if song.phrases.is_empty() { fail NotReady { reasons: ["There are no phrases yet."] } }
  comp = sheet.comp else fail NotReady { reasons: why_no_comp(sheet) }

  (comp, of_path(song, comp.path))
}

fn why_no_comp(sheet: Sheet) -> List<Text> {
  conflicts = sheet.pin_conflicts.map(stretch => {
    stretch.muted_pin_problem(sheet.song)
      else "At {phrase_numbers(stretch.first, stretch.end)}, no one take suits the pins and the held notes."
  })

  [Text("There's no comp yet.")] + conflicts
}

fn of_path(song: Song, path: [Size]) -> EditList {
  proved require rules.is_allowed(song, path)

  // There's a list unless a chosen phrase would end no later than it starts.
  claim fails == any at, source in path {
    rules.end_time(song, at, source) <= rules.start_time(song, at, source)
  }

  // No start time costs the producer his list, unless it's inside a held note. The only other
  // reason is a phrase that's too short to last a millisecond.
  claim if fails {
    any at, source in path {
      (rules.is_tied_to_next(song, at) and rules.cue(song, at + 1, source) is not none)
        or rules.counted_length(song, at, source) <= 0
    }
  }

  claim if succeeds { is_list_of(result, song, path) and is_cut_from(result, song) }

  spans = List.filled_by(song.takes.size, source => timing.spans(song, source))
  backward = backward_phrases(song, path, spans)
  if not backward.is_empty() {
    fail NotReady {
      reasons: backward.map(at => timing_problem(song, at, path[at], spans[path[at]][at])),
    }
  }

  tempo = song.backing_tempo else return end_to_end(song, path, spans)
  on_backing(song, path, spans, tempo)
}

// The chosen phrases that would end no later than they start. Start times that are out of order
// inside a held note would otherwise give a clip that runs backward, or that skips a phrase.
fn backward_phrases(song: Song, path: [Size], spans: [List<Span>]) -> List<Size> {
  proved require rules.is_allowed(song, path) and are_all_spans(spans, song)

  claim result.is_empty() == runs_forward(song, path)

  var found = List<Size>()
  for at, source in path {
    invariant found.is_empty() == runs_forward(song, path[..at])

    span = spans[source][at]
    if span.end <= span.start { found.push(at) }
  }

  found
}

fn timing_problem(song: Song, at: Size, source: Size, span: Span) -> Text {
  // Unless it's held into a start time, a phrase can only be at fault by lasting under a
  // millisecond.
  ends_at_cue =
    not song.can_cut_before(at + 1) and song.phrases[at + 1].cells[source].cue is not none
  remedy: Str = if ends_at_cue { "Correct the start times." } else { "Make it longer." }
  "In take {song.takes[source].name}, phrase {at + 1} would start at {timing.text(span.start)} and end at {timing.text(span.end)}. {remedy}"
}

fn end_to_end(song: Song, path: [Size], take spans: List<List<Span>>) -> EditList {
  proved require rules.is_allowed(song, path) and are_all_spans(spans, song)
  proved require runs_forward(song, path) and song.backing_tempo is none

  claim is_list_of(result, song, path) and result.spans == spans

  // There's no gap between two clips, and no overlap.
  claim are_end_to_end(result.entries, result.length)

  cut = clips.of_path(song, path, spans)
  var entries = List<Entry>(), length = 0
  for index, clip in cut {
    // There's an entry for each clip before this one, and together they last as long as their
    // phrases.
    invariant entries.map(entry => entry.clip) == cut[..index]
    invariant length == rules.comp_time(song, path, if index == 0 { 0 } else { cut[index - 1].end })

    proof a_clip_lasts_as_long_as_its_phrases(song, path, clip.source, clip.first, clip.end)
    span = span_of(clip, spans)
    entries.push(Entry { clip, span, position: length })
    length += span.end - span.start
  }

  EditList { entries, length, spans }
}

fn on_backing(song: Song, path: [Size], take spans: List<List<Span>>, tempo: Tempo) -> EditList {
  proved require rules.is_allowed(song, path) and are_all_spans(spans, song)
  proved require runs_forward(song, path) and song.backing_tempo == tempo

  claim is_list_of(result, song, path) and result.spans == spans

  // No rating, take or start time moves a clip off its first phrase's beat by more than half a
  // millisecond.
  claim every entry in result.entries {
    beat = rules.song_beats(song, entry.clip.first) + rules.rest(song, entry.clip.first)
    2 * (entry.position * tempo.units - beat * 60_000).abs() <= tempo.units
  }

  places = timing.backing_spans(song, tempo)
  cut = clips.of_path(song, path, spans)
  var entries = List<Entry>()
  for index, clip in cut {
    invariant entries.map(entry => entry.clip) == cut[..index]

    proof a_clip_lasts_as_long_as_its_phrases(song, path, clip.source, clip.first, clip.end)
    entries.push(Entry { clip, span: span_of(clip, spans), position: places[clip.first].start })
  }

  EditList { entries, length: places.last()?.end else 0, spans }
}

fn span_of(clip: Clip, spans: [List<Span>]) -> Span {
  Span { start: spans[clip.source][clip.first].start, end: spans[clip.source][clip.end - 1].end }
}

// It has every phrase once and in order, from the take that the path names, at that take's times.
// No clip is empty or runs backward.
pub spec fn is_list_of(list: EditList, song: Song, path: [Size]) -> Bool {
  clips.are_clips_of(list.entries.map(entry => entry.clip), song, path, path.size)
    and (every entry in list.entries { has_its_times(entry, song, path) })
    and (every entry in list.entries { 0 <= entry.span.start < entry.span.end })
    and list.length == rules.length(song, path)
}

spec fn runs_forward(song: Song, path: [Size]) -> Bool {
  every at, source in path {
    rules.start_time(song, at, source) < rules.end_time(song, at, source)
  }
}

// What the Check lines rely on: the clips are in order, and each is cut from phrases of this song
// that its take contains, at that take's times.
pub spec fn is_cut_from(list: EditList, song: Song) -> Bool {
  are_all_spans(list.spans, song)
    and (every later, entry in list.entries {
      every earlier in 0..later { list.entries[earlier].clip.end <= entry.clip.first }
    })
    and every entry in list.entries {
      Clip { source, first, end } = entry.clip
      source < song.takes.size
        and first < end <= song.phrases.size
        and rules.contains(song, end - 1, source)
        and 0 <= entry.span.start == rules.start_time(song, first, source)
        and entry.span.end == rules.end_time(song, end - 1, source)
    }
}

pub spec fn are_all_spans(spans: [List<Span>], song: Song) -> Bool {
  spans.size == song.takes.size and every source, own in spans {
    own.size == song.phrases.size
      and timing.are_spans(own, song, source)
      and every span in own { span.start >= 0 }
  }
}

pub spec fn has_its_times(entry: Entry, song: Song, path: [Size]) -> Bool {
  entry.span.start == rules.start_time(song, entry.clip.first, entry.clip.source)
    and entry.span.end == rules.end_time(song, entry.clip.end - 1, entry.clip.source)
    and entry.position == rules.position(song, path, entry.clip.first)
}

pub spec fn are_end_to_end(entries: [Entry], length: Int) -> Bool {
  length == end_of_first(entries, entries.size)
    and every index, entry in entries { entry.position == end_of_first(entries, index) }
}

// Where the first `count` entries end in the comp.
pub spec fn end_of_first(entries: [Entry], count: Int) -> Int {
  last = entries.get(count - 1) else return 0
  last.position + last.span.end - last.span.start
}
