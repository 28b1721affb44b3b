// Turns a path into the stretches of recording that it's cut from.

// The phrases from `first` up to `end`, all from one take.
pub data Clip { source: Size, first: Size, end: Size }

pub fn of_path(path: [Size]) -> List<Clip> {
  claim are_clips_of(result, path, path.size)

  var clips = List<Clip>()
  for at, source in path {
    // The clips cover the phrases before this one.
    invariant are_clips_of(clips, path, at)

    if at > 0 and path[at - 1] == source {
      clips[clips.size - 1].end = at + 1
    } else {
      clips.push(Clip { source, first: at, end: at + 1 })
    }
  }

  clips
}

// The clips cover the first `count` phrases once each and in order, every phrase is from the take
// that the path names, and there's a new clip only where the take changes.
pub spec fn are_clips_of(clips: [Clip], path: [Size], count: Size) -> Bool {
  if clips.is_empty() { return count == 0 }
  clips[0].first == 0
    and clips[clips.size - 1].end == count
    and (every i in 1..clips.size {
      clips[i].first == clips[i - 1].end and clips[i].source != clips[i - 1].source
    })
    and every clip in clips {
      clip.first < clip.end <= path.size
        and every at in clip.first..clip.end { path[at] == clip.source }
    }
}
