// A song together with its best comp, so that the search runs once for each change.
import ./comp { Comp }
import ./song { Song }

pub type Sheet { pub readonly song: Song, pub readonly comp: Comp? }
  // The comp is never left over from an earlier version of the song.
  claim @comp == comp.best(@song)

pub fn Sheet.new(take song: Song) -> Sheet {
  claim result.song == song

  Sheet { comp: comp.best(song), song }
}

// The position of the take that supplies this phrase.
pub fn Sheet.chosen(self, at: Size) -> Size? { (try @comp).path[at] }

// What the splice just before this phrase costs, if there is one.
pub fn Sheet.splice_before(self, at: Size) -> comp.SpliceCost? {
  if at == 0 { return none }
  (from, to) = (try @chosen(at - 1), try @chosen(at))
  if from == to { return none }
  comp.splice_cost(@song.costs, @song.takes[from], @song.takes[to])
}
