// The edit list's numbers: where each clip is cut from, and where it goes. Times are in
// milliseconds.
import ./clips { Clip }
import ./rules
import ./song { Song }
import ./timing { Span }

// `span` is the clip's place in its take's recording, and `position` is its place in the comp.
pub data Entry { clip: Clip, span: Span, position: Int }

pub data EditList { entries: List<Entry>, length: Int }

// Start times that are out of order would give a clip that ends before it starts, or that skips a
// phrase. This has the position and the times of each chosen phrase that's at fault.
pub data RunsBackward { phrases: List<(Size, Span)> }

pub fn of_path(song: Song, path: [Size]) -> EditList {
  proved require rules.is_allowed(song, path)

  // There's a list unless a chosen phrase would end no later than it starts.
  claim fails == any at, source in path {
    rules.end_time(song, at, source) <= rules.start_time(song, at, source)
  }

  // It has every phrase once and in order, from the take that the path names, at that take's times.
  claim if succeeds {
    clips.are_clips_of(result.entries.map(entry => entry.clip), path, path.size)
  }

  claim if succeeds {
    every entry in result.entries { has_its_times(entry, song, path) }
  }

  claim if succeeds { result.length == rules.comp_time(song, path, path.size) }

  // No clip is empty or runs backward, and they're laid end to end with no gap or overlap.
  claim if succeeds {
    every entry in result.entries { 0 <= entry.span.start < entry.span.end }
  }

  claim if succeeds { are_end_to_end(result.entries, result.length) }

  spans = List.filled_by(song.takes.size, source => timing.spans(song, source))
  var backward = List<(Size, Span)>()
  for at, source in path {
    // Any earlier phrase that runs backward has been noted.
    invariant backward.is_empty() == every done in 0..at {
      rules.start_time(song, done, path[done]) < rules.end_time(song, done, path[done])
    }

    span = spans[source][at]
    if span.end <= span.start { backward.push((at, span)) }
  }

  if not backward.is_empty() { fail RunsBackward { phrases: backward } }

  cut = clips.of_path(path)
  var entries = List<Entry>(), length = 0
  for index, clip in cut {
    // There's an entry for each clip before this one, and together they last as long as their
    // phrases.
    invariant entries.map(entry => entry.clip) == cut[..index]
    invariant length == rules.comp_time(song, path, if index == 0 { 0 } else { cut[index - 1].end })

    // `length` is where the next entry goes.
    invariant are_end_to_end(entries, length)

    proof a_clip_lasts_as_long_as_its_phrases(song, path, clip.source, clip.first, clip.end)
    span = Span {
      start: spans[clip.source][clip.first].start,
      end: spans[clip.source][clip.end - 1].end,
    }

    entries.push(Entry { clip, span, position: length })
    length += span.end - span.start
  }

  EditList { entries, length }
}

pub spec fn has_its_times(entry: Entry, song: Song, path: [Size]) -> Bool {
  entry.span.start == rules.start_time(song, entry.clip.first, entry.clip.source)
    and entry.span.end == rules.end_time(song, entry.clip.end - 1, entry.clip.source)
    and entry.position == rules.comp_time(song, path, entry.clip.first)
}

pub spec fn are_end_to_end(entries: [Entry], length: Int) -> Bool {
  length == end_of_first(entries, entries.size)
    and every index, entry in entries { entry.position == end_of_first(entries, index) }
}

// Where the first `count` entries end in the comp.
pub spec fn end_of_first(entries: [Entry], count: Int) -> Int {
  last = entries.get(count - 1) else return 0
  last.position + last.span.end - last.span.start
}

// Within a clip, each phrase ends where the next one starts.
proof fn a_clip_lasts_as_long_as_its_phrases(
  song: Song,
  path: [Size],
  source: Size,
  first: Size,
  end: Size,
) {
  require first < end <= path.size
  require every at in first..end {
    path[at] == source
      and rules.contains(song, at, source)
      and rules.start_time(song, at, source) < rules.end_time(song, at, source)
  }

  decreases end

  claim rules.comp_time(song, path, end) - rules.comp_time(song, path, first)
    == rules.end_time(song, end - 1, source) - rules.start_time(song, first, source)
  claim rules.start_time(song, first, source) < rules.end_time(song, end - 1, source)

  if first + 1 < end {
    a_clip_lasts_as_long_as_its_phrases(song, path, source, first, end - 1)
  }
}
