// The Check lines, which warn of a time in the edit list that may be wrong. Each kind has a file in
// checks/, with its rule, how it's found and its words.
import ./checks/distorted
import ./checks/lacked
import ./checks/suspect
import ./edit_list { EditList }
import ./song { Song }

// They follow the clips' order, and then that of the kinds.
pub fn lines(song: Song, list: EditList) -> List<Text> {
  proved require edit_list.is_cut_from(list, song)

  unfinished = suspect.find(song, list)
  lacks = lacked.find(song, list)
  distortions = distorted.find(song, list)

  var found = List<Text>()
  for index, entry in list.entries {
    name = song.takes[entry.clip.source].name
    if unfinished[index] is some(at) { found.push(suspect.line(name, entry, at)) }
    if lacks[index] is some(at) { found.push(lacked.line(name, entry, at)) }
    for distortion in distortions[index] { found.push(distorted.line(name, distortion)) }
  }

  found
}
