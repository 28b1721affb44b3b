// A song together with all that follows from it, so that the search runs once for each change.
import ./comp { Comp }
import ./retakes { Retake, Stretch }
import ./rules
import ./song { Song }

pub type Sheet {
  pub readonly song: Song,
  pub readonly comp: Comp?,
  pub readonly retakes: List<Retake>,
  pub readonly pin_conflicts: List<Stretch>,
}
  // The comp is never left over from an earlier version of the song.
  claim @comp == comp.best(@song)

  // Nor is the advice.
  claim retakes.are_retakes(@retakes, @song, @comp, @song.phrases.size)
  claim @pin_conflicts == retakes.pin_conflicts(@song)

pub fn Sheet.new(take song: Song) -> Sheet {
  claim result.song == song

  best = comp.best(song)
  Sheet {
    retakes: retakes.find(song, best),
    pin_conflicts: retakes.pin_conflicts(song),
    comp: best,
    song,
  }
}

pub fn Sheet.retake_at(self, at: Size) -> Retake? {
  @retakes.first_where(retake => retake.at == at)
}

pub fn Sheet.pin_conflict_at(self, at: Size) -> Stretch? {
  @pin_conflicts.first_where(stretch => stretch.first <= at < stretch.end)
}

// The position of the take that supplies this phrase.
pub fn Sheet.chosen(self, at: Size) -> Size? { (try @comp).path[at] }

// What the splice just before this phrase costs, if there is one.
pub fn Sheet.splice_before(self, at: Size) -> comp.SpliceCost? {
  require at < @song.phrases.size

  claim (result is not none)
    == (@comp is some(best) and at > 0 and best.path[at - 1] != best.path[at])
  claim if result is some(cost) and @comp is some(best) {
    cost.base + cost.microphone + cost.tempo
      == rules.join_cost(@song, at, best.path[at - 1], best.path[at])
  }

  if at == 0 { return none }
  (from, to) = (try @chosen(at - 1), try @chosen(at))
  if from == to { return none }
  comp.splice_cost(@song.costs, @song.takes[from], @song.takes[to], @song.phrases[at].has_rest())
}
