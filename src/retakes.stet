// Finds the phrases that are worth singing again, and the marks that stand in the way of a comp.
import ./comp { Comp }
import ./song { Rating, Song }

// The phrases from `first` up to `end`, which held notes tie together. They come from one take.
pub data Stretch { first: Size, end: Size }

// A take that's rated well enough, but that the comp doesn't use.
pub data Rival { source: Size, rating: Rating }

pub type Reason =
  | in_no_take
  | no_take_has_the_stretch
  | no_take_is_good_enough(best: Rating)
  | pinned(Rating)
  | held_away_from(Rating, Rival)
  | not_worth_splicing(Rating, Rival)

// The phrase at `at` is the weak one, but a new take is only of use if it has the whole stretch.
pub data Retake { at: Size, stretch: Stretch, reason: Reason }

// Returns the phrases to sing again, in the song's order.
pub fn find(song: Song, comp: Comp?) -> List<Retake> {
  var found = List<Retake>()
  for stretch in stretches(song) {
    is_recorded = every_take(song).any(source => contains_all(song, stretch, source))
    usable = every_take(song).filter(source => can_supply(song, stretch, source))
    for at in stretch.first..stretch.end {
      chosen = comp.map(best => best.path[at])
      reason = reason_to_retake(song, at, is_recorded, usable, chosen) else continue
      found.push(Retake { at, stretch, reason })
    }
  }

  found
}

// Returns the stretches that some take contains, but that the pins leave no take for.
pub fn pin_conflicts(song: Song) -> List<Stretch> {
  stretches(song).filter(stretch => {
    every_take(song).any(source => contains_all(song, stretch, source))
      and not every_take(song).any(source => can_supply(song, stretch, source))
  })
}

// `is_recorded` says whether any take contains this phrase's whole stretch, and `usable` has those
// that also suit its pins.
fn reason_to_retake(
  song: Song,
  at: Size,
  is_recorded: Bool,
  usable: [Size],
  chosen: Size?,
) -> Reason? {
  best = best_rated(song, at, every_take(song)) else return :in_no_take
  if not is_recorded { return :no_take_has_the_stretch }
  if best.rating < song.good_enough { return :no_take_is_good_enough(best.rating) }

  rating = song.chosen_rating(at, try chosen)
  if rating >= song.good_enough { return none }
  if song.phrases[at].pin is not none { return :pinned(rating) }
  if best_rated(song, at, usable) is some(rival) and rival.rating >= song.good_enough {
    return :not_worth_splicing(rating, rival)
  }

  :held_away_from(rating, best)
}

fn best_rated(song: Song, at: Size, sources: [Size]) -> Rival? {
  sources
    .filter_map(source => song.phrases[at].cells[source].rating.map(rating => Rival {
      source,
      rating,
    }))
    .min_by(rival => -rival.rating)
}

fn stretches(song: Song) -> List<Stretch> {
  var found = List<Stretch>(), first: Size = 0
  for end in 1..=song.phrases.size {
    if song.can_cut_before(end) {
      found.push(Stretch { first, end })
      first = end
    }
  }

  found
}

fn every_take(song: Song) -> List<Size> { List.filled_by(song.takes.size, source => source) }

fn contains_all(song: Song, stretch: Stretch, source: Size) -> Bool {
  song.phrases[stretch.first..stretch.end].all(phrase => phrase.cells[source].rating is not none)
}

fn can_supply(song: Song, stretch: Stretch, source: Size) -> Bool {
  contains_all(song, stretch, source)
    and song.phrases[stretch.first..stretch.end].all(
      phrase => phrase.pin is none or phrase.pin == source
    )
}

// Says why, in words that follow the phrase's name.
pub fn Retake.explanation(self, song: Song) -> Text {
  why: Text = match @reason {
    :in_no_take => "No take contains it."
    :no_take_has_the_stretch => "No one take has all of its held note."
    :no_take_is_good_enough(best) => "No take is rated above {best}."
    :pinned(rating) => "It's pinned to a {rating}."
    :held_away_from(rating, rival) => "It's a {rating}. A held note rules out {rival.text(song)}."
    :not_worth_splicing(rating, rival) =>
      "It's a {rating}. Using {rival.text(song)} wouldn't raise the total."
  }

  if @stretch.end == @stretch.first + 1 { return why }
  "{why} Sing {@stretch.first + 1}-{@stretch.end} in one go."
}

fn Rival.text(self, song: Song) -> Text { "take {song.takes[@source].name}'s {@rating}" }
