// The edit list: where each clip is cut from and where it goes, or else why there's no list. Times
// are in milliseconds.
import ./clips { Clip }
import ./comp { Comp }
import ./rules
import ./sheet { Sheet }
import ./song { Song, phrase_numbers }
import ./timing { Span }

// `span` is the clip's place in its take's recording, and `position` is its place in the comp.
pub data Entry { clip: Clip, span: Span, position: Int }

// `spans` has each take's, which the Check lines need too.
pub data EditList { entries: List<Entry>, length: Int, spans: List<List<Span>> }

// Start times that are out of order inside a held note would give a clip that ends before it
// starts, or that skips a phrase. This has the position and the times of each chosen phrase that's
// at fault.
pub data RunsBackward { phrases: List<(Size, Span)> }

// Why a song isn't ready to be cut, in sentences for the producer.
pub data NotReady { reasons: List<Text> }

pub fn of_sheet(sheet: Sheet) -> (Comp, EditList) {
  // Nothing from a muted take is in the list.
  claim if succeeds {
    every entry in result.1.entries { sheet.song.takes[entry.clip.source].status is none }
  }

  song = sheet.song
  if song.phrases.is_empty() { fail NotReady { reasons: ["There are no phrases yet."] } }
  comp = sheet.comp else fail NotReady { reasons: why_no_comp(sheet) }

  list = of_path(song, comp.path) catch backward {
    fail NotReady {
      reasons: backward.phrases.map(((at, span)) => timing_problem(song, at, comp.path[at], span)),
    }
  }

  (comp, list)
}

fn why_no_comp(sheet: Sheet) -> List<Text> {
  conflicts = sheet.pin_conflicts.map(stretch => {
    stretch.muted_pin_problem(sheet.song)
      else "At {phrase_numbers(stretch.first, stretch.end)}, no one take suits the pins and the held notes."
  })

  [Text("There's no comp yet.")] + conflicts
}

fn timing_problem(song: Song, at: Size, source: Size, span: Span) -> Text {
  // Unless it's held into a start time, a phrase can only be at fault by lasting under a
  // millisecond.
  ends_at_cue =
    not song.can_cut_before(at + 1) and song.phrases[at + 1].cells[source].cue is not none
  remedy: Str = if ends_at_cue { "Correct the start times." } else { "Make it longer." }
  "In take {song.takes[source].name}, phrase {at + 1} would start at {timing.text(span.start)} and end at {timing.text(span.end)}. {remedy}"
}

pub fn of_path(song: Song, path: [Size]) -> EditList {
  proved require rules.is_allowed(song, path)

  // There's a list unless a chosen phrase would end no later than it starts.
  claim fails == any at, source in path {
    rules.end_time(song, at, source) <= rules.start_time(song, at, source)
  }

  // No start time costs the producer his list, unless it's inside a held note. The only other
  // reason is a phrase that's too short to last a millisecond.
  claim if fails {
    any at, source in path {
      (rules.is_tied_to_next(song, at) and rules.cue(song, at + 1, source) is not none)
        or rules.counted_length(song, at, source) <= 0
    }
  }

  // It has every phrase once and in order, from the take that the path names, at that take's times.
  claim if succeeds {
    clips.are_clips_of(result.entries.map(entry => entry.clip), song, path, path.size)
  }

  claim if succeeds {
    every entry in result.entries { has_its_times(entry, song, path) }
  }

  claim if succeeds { result.length == rules.length(song, path) }

  // No clip is empty or runs backward.
  claim if succeeds {
    every entry in result.entries { 0 <= entry.span.start < entry.span.end }
  }

  // With no backing tempo, they're laid end to end with no gap or overlap.
  claim if succeeds and song.backing_tempo is none { are_end_to_end(result.entries, result.length) }

  // With one, no rating, take or start time moves a clip off its first phrase's beat by more than
  // half a millisecond.
  claim if succeeds and song.backing_tempo is some(tempo) {
    every entry in result.entries {
      beat = rules.song_beats(song, entry.clip.first) + rules.rest(song, entry.clip.first)
      2 * (entry.position * tempo.units - beat * 60_000).abs() <= tempo.units
    }
  }

  claim if succeeds { is_cut_from(result, song) }

  spans = List.filled_by(song.takes.size, source => timing.spans(song, source))
  var backward = List<(Size, Span)>()
  for at, source in path {
    // Any earlier phrase that runs backward has been noted.
    invariant backward.is_empty() == every done in 0..at {
      rules.start_time(song, done, path[done]) < rules.end_time(song, done, path[done])
    }

    span = spans[source][at]
    if span.end <= span.start { backward.push((at, span)) }
  }

  if not backward.is_empty() { fail RunsBackward { phrases: backward } }

  backing = song.backing_tempo.map(tempo => timing.backing_spans(song, tempo))
  cut = clips.of_path(song, path, spans)
  var entries = List<Entry>(), length = 0
  for index, clip in cut {
    // There's an entry for each clip before this one, and together they last as long as their
    // phrases.
    invariant entries.map(entry => entry.clip) == cut[..index]
    invariant length == rules.comp_time(song, path, if index == 0 { 0 } else { cut[index - 1].end })

    // With no backing tempo, `length` is where the next entry goes.
    invariant song.backing_tempo is not none or are_end_to_end(entries, length)

    proof a_clip_lasts_as_long_as_its_phrases(song, path, clip.source, clip.first, clip.end)
    span = Span {
      start: spans[clip.source][clip.first].start,
      end: spans[clip.source][clip.end - 1].end,
    }

    position = if backing is some(places) { places[clip.first].start } else { length }
    entries.push(Entry { clip, span, position })
    length += span.end - span.start
  }

  if backing is some(places) and places.last() is some(last) { length = last.end }
  EditList { entries, length, spans }
}

// What the Check lines rely on: the clips are in order, and each is cut from phrases of this song
// that its take contains, at that take's times.
pub spec fn is_cut_from(list: EditList, song: Song) -> Bool {
  are_all_spans(list.spans, song)
    and (every later, entry in list.entries {
      every earlier in 0..later { list.entries[earlier].clip.end <= entry.clip.first }
    })
    and every entry in list.entries {
      Clip { source, first, end } = entry.clip
      source < song.takes.size
        and first < end <= song.phrases.size
        and rules.contains(song, end - 1, source)
        and 0 <= entry.span.start == rules.start_time(song, first, source)
        and entry.span.end == rules.end_time(song, end - 1, source)
    }
}

pub spec fn are_all_spans(spans: [List<Span>], song: Song) -> Bool {
  spans.size == song.takes.size and every source, own in spans {
    own.size == song.phrases.size and timing.are_spans(own, song, source)
  }
}

pub spec fn has_its_times(entry: Entry, song: Song, path: [Size]) -> Bool {
  entry.span.start == rules.start_time(song, entry.clip.first, entry.clip.source)
    and entry.span.end == rules.end_time(song, entry.clip.end - 1, entry.clip.source)
    and entry.position == rules.position(song, path, entry.clip.first)
}

pub spec fn are_end_to_end(entries: [Entry], length: Int) -> Bool {
  length == end_of_first(entries, entries.size)
    and every index, entry in entries { entry.position == end_of_first(entries, index) }
}

// Where the first `count` entries end in the comp.
pub spec fn end_of_first(entries: [Entry], count: Int) -> Int {
  last = entries.get(count - 1) else return 0
  last.position + last.span.end - last.span.start
}

// Within a clip, each phrase ends where the next one starts.
proof fn a_clip_lasts_as_long_as_its_phrases(
  song: Song,
  path: [Size],
  source: Size,
  first: Size,
  end: Size,
) {
  require first < end <= path.size
  require every at in first + 1..end { not rules.is_placed_afresh(song, at, source) }
  require every at in first..end {
    path[at] == source
      and rules.contains(song, at, source)
      and rules.start_time(song, at, source) < rules.end_time(song, at, source)
  }

  decreases end

  claim rules.comp_time(song, path, end) - rules.comp_time(song, path, first)
    == rules.end_time(song, end - 1, source) - rules.start_time(song, first, source)
  claim rules.start_time(song, first, source) < rules.end_time(song, end - 1, source)

  if first + 1 < end {
    a_clip_lasts_as_long_as_its_phrases(song, path, source, first, end - 1)
  }
}
