// A chosen phrase is distorted if the next one's start time makes it last under half, or over
// twice, as long as it would without.
import /src/clips { Clip }
import /src/edit_list { EditList }
import /src/rules
import /src/song { Song }
import /src/timing { Span }

// The phrase at `at` lasts for `length` milliseconds.
pub data Distortion { at: Size, length: Int }

// For each clip, its distorted phrases.
pub fn find(song: Song, list: EditList) -> List<List<Distortion>> {
  proved require edit_list.is_cut_from(list, song)

  // Every chosen phrase that the next one's start time distorts is marked, and no other.
  claim result.size == list.entries.size
    and every index, entry in list.entries { are_distortions(result[index], song, entry.clip) }

  counted = List.filled_by(song.takes.size, source => timing.counted_spans(song, source))
  list.entries.map(entry => {
    distortions_in(song, entry.clip, list.spans[entry.clip.source], counted[entry.clip.source])
  })
}

pub fn line(take_name: Str, distortion: Distortion) -> Text {
  Distortion { at, length } = distortion
  "Check take {take_name}: the start time of phrase {at + 2} makes phrase {at + 1} last {timing.text(length)}."
}

fn distortions_in(song: Song, clip: Clip, spans: [Span], counted: [Span]) -> List<Distortion> {
  proved require clip.first <= clip.end <= spans.size and counted.size == spans.size
  proved require timing.are_spans(spans, song, clip.source)
  proved require timing.are_counted_spans(counted, song, clip.source)

  claim are_distortions(result, song, clip)

  var found = List<Distortion>()
  for at in clip.first..clip.end {
    invariant are_distortions(found, song, Clip { ..clip, end: at })

    length = spans[at].end - spans[at].start
    usual = counted[at].end - counted[at].start
    if 2 * length < usual or length > 2 * usual { found.push(Distortion { at, length }) }
  }

  found
}

// Whether these are just the clip's distorted phrases, in order, with their lengths.
pub spec fn are_distortions(found: [Distortion], song: Song, clip: Clip) -> Bool {
  found.map(one => Int(one.at))
      == range_list(clip.first, clip.end).filter(at => rules.is_distorted(song, at, clip.source))
    and every one in found {
      one.length
        == rules.end_time(song, one.at, clip.source) - rules.start_time(song, one.at, clip.source)
    }
}

// A warning never blames a start time that isn't set, or that's on a phrase that the take lacks.
pub proof fn only_a_start_time_distorts(song: Song, at: Size, source: Size) {
  require at < song.phrases.size, source < song.takes.size
  require rules.cue(song, at + 1, source) is none or not rules.contains(song, at + 1, source)

  claim rules.end_time(song, at, source) - rules.start_time(song, at, source)
    == rules.counted_length(song, at, source)
  claim not rules.is_distorted(song, at, source)
}
