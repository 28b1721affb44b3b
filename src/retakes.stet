// Finds the phrases that are worth singing again, and the marks that stand in the way of a comp.
part proofs/retakes

import ./comp { Comp }
import ./rules
import ./song { Rating, Song }

// The phrases from `first` up to `end`, which held notes tie together. They come from one take.
pub data Stretch { first: Size, end: Size }

// A take that's rated well enough, but that the comp doesn't use.
pub data Rival { source: Size, rating: Rating }

pub type Reason =
  | in_no_take
  | no_take_has_the_stretch
  | no_take_is_good_enough(best: Rating)
  | pinned(Rating)
  | held_away_from(Rating, Rival)
  | not_worth_splicing(Rating, Rival)

// The phrase at `at` is the weak one, but a new take is only of use if it has the whole stretch.
pub data Retake { at: Size, stretch: Stretch, reason: Reason }

// Returns the phrases to sing again, in the song's order.
pub fn find(song: Song, comp: Comp?) -> List<Retake> {
  proved require comp is not some(best) or rules.is_allowed(song, best.path)

  claim are_retakes(result, song, comp, song.phrases.size)

  var found = List<Retake>()
  all = stretches(song)
  for index, stretch in all {
    invariant are_retakes(found, song, comp, if index == 0 { 0 } else { all[index - 1].end })

    is_recorded = every_take(song).any(source => offers_all(song, stretch, source))
    usable = every_take(song).filter(source => can_supply(song, stretch, source))
    for at in stretch.first..stretch.end {
      invariant are_retakes(found, song, comp, at)

      proof a_stretch_is_what_is_tied(song, stretch, at)
      prove is_recorded == not rules.is_missing(song, at)
      chosen = comp.map(best => best.path[at])

      // The chosen take has the whole stretch, so nothing is missing while there's a comp.
      prove if comp is some(best) {
        rules.offers_all(song, stretch.first, stretch.end, best.path[at])
      } by {
        if comp is some(best) { a_stretch_comes_from_one_take(song, best.path, stretch, at) }
      }

      reason = reason_to_retake(song, at, is_recorded, usable, chosen) else continue
      found.push(Retake { at, stretch, reason })
    }
  }

  found
}

// Of the first `count` phrases, just those that are worth singing again are named, once each and in
// order, each with the whole of its held note.
pub spec fn are_retakes(found: [Retake], song: Song, comp: Comp?, count: Size) -> Bool {
  (every at in 0..count {
    found.any(retake => retake.at == at) == rules.is_worth_singing_again(song, comp?.path, at)
  })
    and (every index in 1..found.size { found[index - 1].at < found[index].at })
    and every retake in found {
      retake.at < count
        and retake.stretch.first == rules.first_tied(song, retake.at)
        and retake.stretch.end == rules.last_tied(song, retake.at) + 1
        and is_true(
          retake.reason,
          song,
          retake.at,
          if comp is some(best) { best.path.get(retake.at) } else { none },
        )
    }
}

// Whether what the producer is told about this phrase is so. `chosen` is the take that supplies it.
pub spec fn is_true(reason: Reason, song: Song, at: Size, chosen: Size?) -> Bool {
  match reason {
    :in_no_take => every source in 0..song.takes.size { not rules.offers(song, at, source) }
    :no_take_has_the_stretch => rules.is_missing(song, at)
    :no_take_is_good_enough(best) => best < song.good_enough
      and (any source in 0..song.takes.size { rules.rating(song, at, source) == best })
      and every source in 0..song.takes.size { rules.rating(song, at, source) <= best }
    :pinned(rating) => is_chosen(rating, song, at, chosen) and song.phrases.get(at)?.pin is not none
    :held_away_from(rating, rival) => is_chosen(rating, song, at, chosen)
      and is_good_enough(rival, song, at)
      and not suits(song, at, rival.source)
    :not_worth_splicing(rating, rival) => is_chosen(rating, song, at, chosen)
      and is_good_enough(rival, song, at)
      and suits(song, at, rival.source)
  }
}

pub spec fn is_chosen(rating: Rating, song: Song, at: Size, chosen: Size?) -> Bool {
  chosen is some(source) and rules.rating(song, at, source) == rating
}

pub spec fn is_good_enough(rival: Rival, song: Song, at: Size) -> Bool {
  rules.rating(song, at, rival.source) == rival.rating >= song.good_enough
}

// Whether a take offers this phrase and all that's tied to it, and goes against none of their
// pins.
pub spec fn suits(song: Song, at: Size, source: Size) -> Bool {
  every other in rules.first_tied(song, at)..=rules.last_tied(song, at) {
    rules.offers(song, other, source)
      and (song.phrases[other].pin is not some(pin) or pin == source)
  }
}

// Returns the stretches that some unmuted take contains, but that the pins leave no take for.
pub fn pin_conflicts(song: Song) -> List<Stretch> {
  stretches(song).filter(stretch => {
    every_take(song).any(source => offers_all(song, stretch, source))
      and not every_take(song).any(source => can_supply(song, stretch, source))
  })
}

// Names the first of this stretch's phrases that's pinned to a muted take, if there is one.
pub fn Stretch.muted_pin_problem(self, song: Song) -> Text? {
  for at in @first..@end {
    if song.phrases[at].pin is some(pin) and song.takes[pin].is_muted() {
      return "Phrase {at + 1} is pinned to take {song.takes[pin].name}, which is muted. Unpin it, or unmute the take."
    }
  }

  none
}

// `is_recorded` says whether any take offers this phrase's whole stretch, and `usable` has those
// that also suit its pins.
fn reason_to_retake(
  song: Song,
  at: Size,
  is_recorded: Bool,
  usable: [Size],
  chosen: Size?,
) -> Reason? {
  require at < song.phrases.size
  proved require is_recorded == not rules.is_missing(song, at)
  proved require chosen is not some(source) or rules.offers(song, at, source)
  proved require every source in 0..song.takes.size {
    usable.has(source) == suits(song, at, source)
  }

  claim if result is some(reason) { is_true(reason, song, at, chosen) }
  claim (result is not none)
    == (not is_recorded
      or (every source in 0..song.takes.size { rules.rating(song, at, source) < song.good_enough })
      or (chosen is some(source) and rules.rating(song, at, source) < song.good_enough))

  best = best_rated(song, at, every_take(song)) else return :in_no_take
  if not is_recorded { return :no_take_has_the_stretch }
  if best.rating < song.good_enough { return :no_take_is_good_enough(best.rating) }

  rating = song.chosen_rating(at, try chosen)
  if rating >= song.good_enough { return none }
  if song.phrases[at].pin is not none { return :pinned(rating) }
  if best_rated(song, at, usable) is some(rival) and rival.rating >= song.good_enough {
    return :not_worth_splicing(rating, rival)
  }

  :held_away_from(rating, best)
}

fn best_rated(song: Song, at: Size, sources: [Size]) -> Rival? {
  require at < song.phrases.size

  claim if result is some(best) {
    sources.has(best.source) and best.rating == rules.rating(song, at, best.source)
  }

  claim every source in sources { rules.rating(song, at, source) <= (result?.rating else 0) }

  sources
    .filter_map(source => {
      if song.takes[source].is_muted() { return none }
      Rival { source, rating: try song.phrases[at].cells[source].rating }
    })
    .min_by(rival => -rival.rating)
}

fn stretches(song: Song) -> List<Stretch> {
  claim are_stretches(result, song, song.phrases.size)

  var found = List<Stretch>(), first: Size = 0
  for last in 0..song.phrases.size {
    invariant first <= last and are_stretches(found, song, first)

    // The stretch that begins at `first` is still open.
    invariant every at in first..last { rules.is_tied_to_next(song, at) }

    end = last + 1
    if song.can_cut_before(end) {
      found.push(Stretch { first, end })
      first = end
    }
  }

  found
}

fn every_take(song: Song) -> List<Size> {
  claim result.size == song.takes.size
    and every source in 0..song.takes.size { result[source] == source }

  List.filled_by(song.takes.size, source => source)
}

fn offers_all(song: Song, stretch: Stretch, source: Size) -> Bool {
  claim result == rules.offers_all(song, stretch.first, stretch.end, source)

  song.phrases[stretch.first..stretch.end].all(
    phrase => phrase.cells[source].rating is not none and not song.takes[source].is_muted()
  )
}

fn can_supply(song: Song, stretch: Stretch, source: Size) -> Bool {
  claim result == every at in stretch.first..stretch.end {
    rules.offers(song, at, source) and (song.phrases[at].pin is not some(pin) or pin == source)
  }

  offers_all(song, stretch, source)
    and song.phrases[stretch.first..stretch.end].all(
      phrase => phrase.pin is none or phrase.pin == source
    )
}

// Says why, in words that follow the phrase's name.
pub fn Retake.explanation(self, song: Song) -> Text {
  noun: Str = if song.takes.any(recording => recording.is_muted()) {
    "unmuted take"
  } else {
    "take"
  }

  why: Text = match @reason {
    :in_no_take => "No {noun} contains it."
    :no_take_has_the_stretch => "No one {noun} has all of its held note."
    :no_take_is_good_enough(best) => "No {noun} is rated above {best}."
    :pinned(rating) => "It's pinned to a {rating}."
    :held_away_from(rating, rival) => "It's a {rating}. A held note rules out {rival.text(song)}."
    :not_worth_splicing(rating, rival) =>
      "It's a {rating}. Using {rival.text(song)} wouldn't raise the total."
  }

  if @stretch.end == @stretch.first + 1 { return why }
  "{why} Sing {@stretch.first + 1}-{@stretch.end} in one go."
}

fn Rival.text(self, song: Song) -> Text { "take {song.takes[@source].name}'s {@rating}" }
