// Turns a path into the stretches of recording that it's cut from.
import ./rules
import ./song { Song }
import ./timing { Span }

// The phrases from `first` up to `end`, all from one take.
pub data Clip { source: Size, first: Size, end: Size }

// `spans` has each take's.
pub fn of_path(song: Song, path: [Size], spans: [List<Span>]) -> List<Clip> {
  proved require rules.is_allowed(song, path) and spans.size == song.takes.size
  proved require every source, own in spans {
    own.size == path.size and timing.are_spans(own, song, source)
  }

  claim are_clips_of(result, song, path, path.size)

  // No held note is cut, not even by a clip that's no splice.
  claim every clip in result { not rules.is_tied_to_next(song, clip.first - 1) }

  var clips = List<Clip>()
  for at, source in path {
    // The clips cover the phrases before this one.
    invariant are_clips_of(clips, song, path, at)

    if at > 0
        and path[at - 1] == source
        and not is_placed_afresh(song, at, source, spans[source][at - 1]) {
      clips[clips.size - 1].end = at + 1
    } else {
      clips.push(Clip { source, first: at, end: at + 1 })
    }
  }

  clips
}

// No clip can play on into a phrase that its take goes back for. And after a rest or a start time,
// the recording may have drifted from the backing track.
fn is_placed_afresh(song: Song, at: Size, source: Size, before: Span) -> Bool {
  if timing.goes_back(song, at, source, before) { return true }

  phrase = song.phrases[at]
  song.backing_tempo is not none
    and song.can_cut_before(at)
    and (phrase.has_rest() or phrase.cells[source].cue is not none)
}

// The clips cover the first `count` phrases once each and in order, every phrase is from the take
// that the path names, and there's a new clip just where the take changes or a phrase is placed
// afresh.
pub spec fn are_clips_of(clips: [Clip], song: Song, path: [Size], count: Size) -> Bool {
  if clips.is_empty() { return count == 0 }
  clips[0].first == 0
    and clips[clips.size - 1].end == count
    and (every i in 1..clips.size {
      clips[i].first == clips[i - 1].end
        and (clips[i].source != clips[i - 1].source
          or rules.is_placed_afresh(song, clips[i].first, clips[i].source))
    })
    and every clip in clips {
      clip.first < clip.end <= path.size
        and (every at in clip.first..clip.end { path[at] == clip.source })
        and every at in clip.first + 1..clip.end {
          not rules.is_placed_afresh(song, at, clip.source)
        }
    }
}
