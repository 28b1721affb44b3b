// A clip's In is in doubt if it's counted through a phrase that its take lacks. The count supposes
// that the phrase took up time, which is wrong for a line that was sung again alone.
import /src/edit_list { EditList, Entry }
import /src/rules
import /src/song { Song }

// For each clip, the first phrase that its take lacks, of those that its In is counted through.
pub fn find(song: Song, list: EditList) -> List<Size?> {
  proved require edit_list.is_cut_from(list, song)

  // Every clip that's timed through a phrase that its take lacks is marked, and no other.
  claim result.size == list.entries.size and every index, entry in list.entries {
    is_first_lacked(result[index], song, entry.clip.first, entry.clip.source)
  }

  lacks = List.filled_by(song.takes.size, source => first_lacked(song, source))
  list.entries.map(entry => lacks[entry.clip.source][entry.clip.first])
}

pub fn line(take_name: Str, entry: Entry, lacked: Size) -> Text {
  "Check take {take_name}: phrase {entry.clip.first + 1} is timed through phrase {lacked + 1}, which the take lacks."
}

// For each phrase, the first one that the take lacks of those that its start is counted through.
fn first_lacked(song: Song, source: Size) -> List<Size?> {
  require source < song.takes.size

  claim result.size == song.phrases.size
  claim every at, lacked in result { is_first_lacked(lacked, song, at, source) }

  var found = List<Size?>(), lacked: Size? = none
  for at, phrase in song.phrases {
    // `lacked` is the first that the take lacks from the latest start time on.
    invariant lacked is not some(first) or (first < at and not rules.contains(song, first, source))
    invariant lacked is not some(first)
      or every later in first + 1..at { rules.cue(song, later, source) is none }

    invariant every earlier in 0..(lacked else at) {
      not rules.is_timed_through_lacked(song, at, earlier, source)
    }

    cell = phrase.cells[source]
    if cell.cue is not none { lacked = none }
    found.push(lacked)
    if lacked is none and cell.rating is none { lacked = at }
  }

  found
}

pub spec fn is_first_lacked(found: Size?, song: Song, at: Int, source: Int) -> Bool {
  (found is not some(first) or rules.is_timed_through_lacked(song, at, first, source))
    and every earlier in 0..(found else at) {
      not rules.is_timed_through_lacked(song, at, earlier, source)
    }
}
