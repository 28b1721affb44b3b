// Why going through a song a stretch at a time finds the phrases that rules.stet says to sing
// again.
part of retakes

spec fn is_stretch(song: Song, stretch: Stretch) -> Bool {
  stretch.first < stretch.end <= song.phrases.size
    and not rules.is_tied_to_next(song, stretch.first - 1)
    and not rules.is_tied_to_next(song, stretch.end - 1)
    and every at in stretch.first..stretch.end - 1 { rules.is_tied_to_next(song, at) }
}

// Whether these stretches cover the first `count` phrases, once each and in order.
spec fn are_stretches(found: [Stretch], song: Song, count: Size) -> Bool {
  if found.is_empty() { return count == 0 }
  found[0].first == 0
    and found[found.size - 1].end == count
    and (every index in 1..found.size { found[index].first == found[index - 1].end })
    and every stretch in found { is_stretch(song, stretch) }
}

proof fn a_stretch_is_what_is_tied(song: Song, stretch: Stretch, at: Size) {
  require is_stretch(song, stretch), stretch.first <= at < stretch.end

  claim rules.first_tied(song, at) == stretch.first
  claim rules.last_tied(song, at) + 1 == stretch.end
}

proof fn a_stretch_comes_from_one_take(song: Song, path: [Size], stretch: Stretch, at: Size) {
  require rules.is_allowed(song, path), is_stretch(song, stretch), stretch.first <= at < stretch.end

  claim every other in stretch.first..stretch.end { path[other] == path[at] }
}
