// A clip is suspect if its In comes before the start or the end of an earlier phrase that its take
// contains, as when 1.04 is typed for 1:04.
import /src/clips { Clip }
import /src/edit_list { EditList, Entry }
import /src/rules
import /src/song { Song }
import /src/timing { Span }

// For each clip, the first earlier phrase of its take that isn't over when it starts.
pub fn find(song: Song, list: EditList) -> List<Size?> {
  proved require edit_list.is_cut_from(list, song)

  // Every suspect clip is marked, and no other.
  claim result.size == list.entries.size and every index, entry in list.entries {
    is_first_unfinished(result[index], song, entry.clip, entry.span.start)
  }

  // No part of a recording is used twice, or out of its order, without a warning.
  claim are_marked_or_in_order(list.entries, result)

  finishes =
    List.filled_by(song.takes.size, source => finish_times(song, source, list.spans[source]))
  list.entries.map(entry => {
    first_unfinished(song, entry.clip, entry.span.start, finishes[entry.clip.source])
  })
}

pub fn line(take_name: Str, entry: Entry, unfinished: Size) -> Text {
  "Check take {take_name}: phrase {entry.clip.first + 1} starts at {timing.text(entry.span.start)}, before phrase {unfinished + 1} is over."
}

fn first_unfinished(song: Song, clip: Clip, start: Int, finishes: [Int]) -> Size? {
  proved require start >= 0 and clip.first <= finishes.size
  proved require are_finish_times(finishes, song, clip.source)

  claim is_first_unfinished(result, song, clip, start)

  finished = finishes.partition_point(time => time <= start)
  prove every at in 0..finished { finishes[at] <= finishes[finished - 1] <= start }
  if finished < clip.first { finished } else { none }
}

// For each phrase, the time by which a take is done with it and all the earlier ones that it
// contains. These never go down, so they can be searched by halves.
fn finish_times(song: Song, source: Size, spans: [Span]) -> List<Int> {
  proved require spans.size == song.phrases.size
  proved require timing.are_spans(spans, song, source)

  claim result.size == spans.size and are_finish_times(result, song, source)

  var times = List<Int>(), latest = 0
  for at, span in spans {
    invariant latest == (times.last() else 0)

    if song.phrases[at].cells[source].rating is not none {
      latest = max(latest, max(span.start, span.end))
    }

    times.push(latest)
  }

  times
}

spec fn are_finish_times(times: [Int], song: Song, source: Size) -> Bool {
  times.is_sorted() and every at, time in times {
    before = if at == 0 { 0 } else { times[at - 1] }
    time
      == if rules.contains(song, at, source) {
        max(before, max(rules.start_time(song, at, source), rules.end_time(song, at, source)))
      } else {
        before
      }
  }
}

// Whether `found` is the first phrase before the clip that's unfinished at `time`, if there is one.
pub spec fn is_first_unfinished(found: Size?, song: Song, clip: Clip, time: Int) -> Bool {
  (found is not some(at) or (at < clip.first and rules.is_unfinished(song, at, clip.source, time)))
    and every at in 0..(found else clip.first) {
      not rules.is_unfinished(song, at, clip.source, time)
    }
}

pub spec fn are_marked_or_in_order(entries: [Entry], marks: [Size?]) -> Bool {
  marks.size == entries.size and every later, entry in entries {
    marks[later] is not none or every earlier in entries[..later] {
      earlier.clip.source != entry.clip.source or earlier.span.end <= entry.span.start
    }
  }
}
