// The edit list: where each clip is cut from and where it goes, or else why there's no list. Times
// are in milliseconds.
import ./clips { Clip }
import ./comp { Comp }
import ./rules
import ./sheet { Sheet }
import ./song { Song, phrase_numbers }
import ./timing { Span }

// `span` is the clip's place in its take's recording, and `position` is its place in the comp.
pub data Entry {
  clip: Clip,
  span: Span,
  position: Int,
  // If the clip is suspect, the first earlier phrase of its take that isn't over when it starts.
  unfinished: Size?,
  // The first phrase that its take lacks, of those that its start is counted through.
  lacked: Size?,
  distortions: List<Distortion>,
}

// A phrase that the next one's start time makes last under half, or over twice, as long as it
// would.
pub data Distortion { at: Size, length: Int }

pub data EditList { entries: List<Entry>, length: Int }

// Start times that are out of order inside a held note would give a clip that ends before it
// starts, or that skips a phrase. This has the position and the times of each chosen phrase that's
// at fault.
pub data RunsBackward { phrases: List<(Size, Span)> }

// Why a song isn't ready to be cut, in sentences for the producer.
pub data NotReady { reasons: List<Text> }

pub fn of_sheet(sheet: Sheet) -> (Comp, EditList) {
  // Nothing from a muted take is in the list.
  claim if succeeds {
    every entry in result.1.entries { sheet.song.takes[entry.clip.source].status is none }
  }

  song = sheet.song
  if song.phrases.is_empty() { fail NotReady { reasons: ["There are no phrases yet."] } }
  comp = sheet.comp else fail NotReady { reasons: why_no_comp(sheet) }

  list = of_path(song, comp.path) catch backward {
    fail NotReady {
      reasons: backward.phrases.map(((at, span)) => timing_problem(song, at, comp.path[at], span)),
    }
  }

  (comp, list)
}

fn why_no_comp(sheet: Sheet) -> List<Text> {
  conflicts = sheet.pin_conflicts.map(stretch => {
    stretch.muted_pin_problem(sheet.song)
      else "At {phrase_numbers(stretch.first, stretch.end)}, no one take suits the pins and the held notes."
  })

  [Text("There's no comp yet.")] + conflicts
}

fn timing_problem(song: Song, at: Size, source: Size, span: Span) -> Text {
  // Unless it's held into a start time, a phrase can only be at fault by lasting under a
  // millisecond.
  ends_at_cue =
    not song.can_cut_before(at + 1) and song.phrases[at + 1].cells[source].cue is not none
  remedy: Str = if ends_at_cue { "Correct the start times." } else { "Make it longer." }
  "In take {song.takes[source].name}, phrase {at + 1} would start at {timing.text(span.start)} and end at {timing.text(span.end)}. {remedy}"
}

pub fn of_path(song: Song, path: [Size]) -> EditList {
  proved require rules.is_allowed(song, path)

  // There's a list unless a chosen phrase would end no later than it starts.
  claim fails == any at, source in path {
    rules.end_time(song, at, source) <= rules.start_time(song, at, source)
  }

  // No start time costs the producer his list, unless it's inside a held note. The only other
  // reason is a phrase that's too short to last a millisecond.
  claim if fails {
    any at, source in path {
      (rules.is_tied_to_next(song, at) and rules.cue(song, at + 1, source) is not none)
        or rules.counted_length(song, at, source) <= 0
    }
  }

  // It has every phrase once and in order, from the take that the path names, at that take's times.
  claim if succeeds {
    clips.are_clips_of(result.entries.map(entry => entry.clip), song, path, path.size)
  }

  claim if succeeds {
    every entry in result.entries { has_its_times(entry, song, path) }
  }

  claim if succeeds { result.length == rules.length(song, path) }

  // No clip is empty or runs backward.
  claim if succeeds {
    every entry in result.entries { 0 <= entry.span.start < entry.span.end }
  }

  // With no backing tempo, they're laid end to end with no gap or overlap.
  claim if succeeds and song.backing_tempo is none { are_end_to_end(result.entries, result.length) }

  // With one, no rating, take or start time moves a clip off its first phrase's beat by more than
  // half a millisecond.
  claim if succeeds and song.backing_tempo is some(tempo) {
    every entry in result.entries {
      beat = rules.song_beats(song, entry.clip.first) + rules.rest(song, entry.clip.first)
      2 * (entry.position * tempo.units - beat * 60_000).abs() <= tempo.units
    }
  }

  // Every suspect clip is marked, and no other.
  claim if succeeds {
    every entry in result.entries {
      is_first_unfinished(entry.unfinished, song, entry.clip, entry.span.start)
    }
  }

  // So is every clip that's timed through a phrase that its take lacks, and no other.
  claim if succeeds {
    every entry in result.entries {
      timing.is_first_lacked(entry.lacked, song, entry.clip.first, entry.clip.source)
    }
  }

  // So is every chosen phrase that the next one's start time distorts, and no other.
  claim if succeeds {
    every entry in result.entries { are_distortions(entry.distortions, song, entry.clip) }
  }

  // No part of a recording is used twice, or out of its order, without a warning.
  claim if succeeds { are_marked_or_in_order(result.entries) }

  spans = List.filled_by(song.takes.size, source => timing.spans(song, source))
  var backward = List<(Size, Span)>()
  for at, source in path {
    // Any earlier phrase that runs backward has been noted.
    invariant backward.is_empty() == every done in 0..at {
      rules.start_time(song, done, path[done]) < rules.end_time(song, done, path[done])
    }

    span = spans[source][at]
    if span.end <= span.start { backward.push((at, span)) }
  }

  if not backward.is_empty() { fail RunsBackward { phrases: backward } }

  finishes = List.filled_by(song.takes.size, source => finish_times(song, source, spans[source]))
  lacks = List.filled_by(song.takes.size, source => timing.first_lacked(song, source))
  counted = List.filled_by(song.takes.size, source => timing.counted_spans(song, source))
  backing = song.backing_tempo.map(tempo => timing.backing_spans(song, tempo))
  cut = clips.of_path(song, path, spans)
  var entries = List<Entry>(), length = 0
  for index, clip in cut {
    // There's an entry for each clip before this one, and together they last as long as their
    // phrases.
    invariant entries.map(entry => entry.clip) == cut[..index]
    invariant length == rules.comp_time(song, path, if index == 0 { 0 } else { cut[index - 1].end })

    // With no backing tempo, `length` is where the next entry goes.
    invariant song.backing_tempo is not none or are_end_to_end(entries, length)

    // The suspect ones among them are marked.
    invariant every entry in entries {
      is_first_unfinished(entry.unfinished, song, entry.clip, entry.span.start)
    }

    proof a_clip_lasts_as_long_as_its_phrases(song, path, clip.source, clip.first, clip.end)
    span = Span {
      start: spans[clip.source][clip.first].start,
      end: spans[clip.source][clip.end - 1].end,
    }

    unfinished = first_unfinished(song, clip, span.start, finishes[clip.source])
    lacked = lacks[clip.source][clip.first]
    distortions = distortions_in(song, clip, spans[clip.source], counted[clip.source])
    position = if backing is some(places) { places[clip.first].start } else { length }
    entries.push(Entry { clip, span, position, unfinished, lacked, distortions })
    length += span.end - span.start
  }

  proof unmarked_clips_are_in_order(song, path, entries)
  if backing is some(places) and places.last() is some(last) { length = last.end }
  EditList { entries, length }
}

fn distortions_in(song: Song, clip: Clip, spans: [Span], counted: [Span]) -> List<Distortion> {
  proved require clip.first <= clip.end <= spans.size and counted.size == spans.size
  proved require timing.are_spans(spans, song, clip.source)
  proved require timing.are_counted_spans(counted, song, clip.source)

  claim are_distortions(result, song, clip)

  var found = List<Distortion>()
  for at in clip.first..clip.end {
    invariant are_distortions(found, song, Clip { ..clip, end: at })

    length = spans[at].end - spans[at].start
    usual = counted[at].end - counted[at].start
    if 2 * length < usual or length > 2 * usual { found.push(Distortion { at, length }) }
  }

  found
}

// Whether these are just the clip's distorted phrases, in order, with their lengths.
pub spec fn are_distortions(found: [Distortion], song: Song, clip: Clip) -> Bool {
  found.map(one => Int(one.at))
      == range_list(clip.first, clip.end).filter(at => rules.is_distorted(song, at, clip.source))
    and every one in found {
      one.length
        == rules.end_time(song, one.at, clip.source) - rules.start_time(song, one.at, clip.source)
    }
}

fn first_unfinished(song: Song, clip: Clip, start: Int, finishes: [Int]) -> Size? {
  proved require start >= 0 and clip.first <= finishes.size
  proved require are_finish_times(finishes, song, clip.source)

  claim is_first_unfinished(result, song, clip, start)

  finished = finishes.partition_point(time => time <= start)
  prove every at in 0..finished { finishes[at] <= finishes[finished - 1] <= start }
  if finished < clip.first { finished } else { none }
}

// For each phrase, the time by which a take is done with it and all the earlier ones that it
// contains. These never go down, so they can be searched by halves.
fn finish_times(song: Song, source: Size, spans: [Span]) -> List<Int> {
  proved require spans.size == song.phrases.size
  proved require timing.are_spans(spans, song, source)

  claim result.size == spans.size and are_finish_times(result, song, source)

  var times = List<Int>(), latest = 0
  for at, span in spans {
    invariant latest == (times.last() else 0)

    if song.phrases[at].cells[source].rating is not none {
      latest = max(latest, max(span.start, span.end))
    }

    times.push(latest)
  }

  times
}

spec fn are_finish_times(times: [Int], song: Song, source: Size) -> Bool {
  times.is_sorted() and every at, time in times {
    before = if at == 0 { 0 } else { times[at - 1] }
    time
      == if rules.contains(song, at, source) {
        max(before, max(rules.start_time(song, at, source), rules.end_time(song, at, source)))
      } else {
        before
      }
  }
}

// Whether `found` is the first phrase before the clip that's unfinished at `time`, if there is one.
pub spec fn is_first_unfinished(found: Size?, song: Song, clip: Clip, time: Int) -> Bool {
  (found is not some(at) or (at < clip.first and rules.is_unfinished(song, at, clip.source, time)))
    and every at in 0..(found else clip.first) {
      not rules.is_unfinished(song, at, clip.source, time)
    }
}

pub spec fn are_marked_or_in_order(entries: [Entry]) -> Bool {
  every later, entry in entries {
    entry.unfinished is not none or every earlier in entries[..later] {
      earlier.clip.source != entry.clip.source or earlier.span.end <= entry.span.start
    }
  }
}

pub spec fn has_its_times(entry: Entry, song: Song, path: [Size]) -> Bool {
  entry.span.start == rules.start_time(song, entry.clip.first, entry.clip.source)
    and entry.span.end == rules.end_time(song, entry.clip.end - 1, entry.clip.source)
    and entry.position == rules.position(song, path, entry.clip.first)
}

pub spec fn are_end_to_end(entries: [Entry], length: Int) -> Bool {
  length == end_of_first(entries, entries.size)
    and every index, entry in entries { entry.position == end_of_first(entries, index) }
}

// Where the first `count` entries end in the comp.
pub spec fn end_of_first(entries: [Entry], count: Int) -> Int {
  last = entries.get(count - 1) else return 0
  last.position + last.span.end - last.span.start
}

// Within a clip, each phrase ends where the next one starts.
proof fn a_clip_lasts_as_long_as_its_phrases(
  song: Song,
  path: [Size],
  source: Size,
  first: Size,
  end: Size,
) {
  require first < end <= path.size
  require every at in first + 1..end { not rules.is_placed_afresh(song, at, source) }
  require every at in first..end {
    path[at] == source
      and rules.contains(song, at, source)
      and rules.start_time(song, at, source) < rules.end_time(song, at, source)
  }

  decreases end

  claim rules.comp_time(song, path, end) - rules.comp_time(song, path, first)
    == rules.end_time(song, end - 1, source) - rules.start_time(song, first, source)
  claim rules.start_time(song, first, source) < rules.end_time(song, end - 1, source)

  if first + 1 < end {
    a_clip_lasts_as_long_as_its_phrases(song, path, source, first, end - 1)
  }
}

// A warning never blames a start time that isn't set, or that's on a phrase that the take lacks.
pub proof fn only_a_start_time_distorts(song: Song, at: Size, source: Size) {
  require at < song.phrases.size, source < song.takes.size
  require rules.cue(song, at + 1, source) is none or not rules.contains(song, at + 1, source)

  claim rules.end_time(song, at, source) - rules.start_time(song, at, source)
    == rules.counted_length(song, at, source)
  claim not rules.is_distorted(song, at, source)
}

// An earlier clip ends with a phrase that its take contains, so an unmarked clip starts after that.
proof fn unmarked_clips_are_in_order(song: Song, path: [Size], entries: [Entry]) {
  require rules.is_allowed(song, path)
  require clips.are_clips_of(entries.map(entry => entry.clip), song, path, path.size)
  require every entry in entries {
    has_its_times(entry, song, path)
      and is_first_unfinished(entry.unfinished, song, entry.clip, entry.span.start)
  }

  claim are_marked_or_in_order(entries)

  prove every later in 0..entries.size {
    every earlier in 0..later { entries[earlier].clip.end <= entries[later].clip.first }
  }

  prove every entry in entries { rules.contains(song, entry.clip.end - 1, entry.clip.source) }
}
