// What each edit does to a song, and that it leaves all the rest as it was. `was` is the song
// before the edit, and `now` the song after it.
//
// These are the definitions that the edits are proved against. They never run.
import ./comp
import ./form { Subject }
import ./song { Beats, Cell, Phrase, Rating, Song, Take }

pub spec fn rates(was: Song, now: Song, at: Size, source: Size, rating: Rating?) -> Bool {
  changes_only_cell(was, now, at, source)
    and now.phrases[at].cells[source] == Cell { ..was.phrases[at].cells[source], rating }
}

pub spec fn toggles_pin(was: Song, now: Song, at: Size, source: Size) -> Bool {
  changes_only_phrase(was, now, at)
    and now.phrases[at] == Phrase {
      ..was.phrases[at],
      pin: if was.phrases[at].pin == source { none } else { source },
    }
}

pub spec fn toggles_hold(was: Song, now: Song, at: Size) -> Bool {
  changes_only_phrase(was, now, at)
    and now.phrases[at] == Phrase { ..was.phrases[at], is_held: not was.phrases[at].is_held }
}

pub spec fn toggles_mute(was: Song, now: Song, source: Size) -> Bool {
  changes_only_take(was, now, source)
    and now.takes[source] == Take { ..was.takes[source], status: now.takes[source].status }
    and now.takes[source].status != was.takes[source].status
}

// Muting a take and unmuting it leaves the song and its comp just as they were.
pub proof fn muting_loses_nothing(was: Song, muted: Song, now: Song, source: Size) {
  require toggles_mute(was, muted, source), toggles_mute(muted, now, source)

  claim now == was
  claim comp.best(now) == comp.best(was)
}

// The new phrase is in no take, and is held only if it's inside a held note. If it comes last, no
// note is held into it.
pub spec fn inserts_phrase(was: Song, now: Song, at: Size) -> Bool {
  changes_only_phrases(was, now)
    and at < now.phrases.size
    and now.phrases.size == was.phrases.size + 1
    and (every index, phrase in was.phrases {
      if index >= at {
        now.phrases[index + 1] == phrase
      } else if index + 1 == was.phrases.size {
        now.phrases[index] == Phrase { ..phrase, is_held: false }
      } else {
        now.phrases[index] == phrase
      }
    })
    and now.phrases[at].pin is none
    and now.phrases[at].is_held == (0 < at < was.phrases.size and was.phrases[at - 1].is_held)
    and every cell in now.phrases[at].cells { cell == Cell {} }
}

// The next phrase takes over its start times and its rest, where it has none of its own. If there's
// no next one, the boundary before it is gone too, and so is any mark on that.
pub spec fn removes_phrase(was: Song, now: Song, at: Size) -> Bool {
  changes_only_phrases(was, now)
    and at < was.phrases.size
    and now.phrases.size == was.phrases.size - 1
    and every index, phrase in now.phrases {
      if index > at {
        phrase == was.phrases[index + 1]
      } else if index == at {
        inherits(was.phrases[at + 1], phrase, was.phrases[at])
      } else if index + 1 == now.phrases.size {
        phrase == Phrase { ..was.phrases[index], is_held: false }
      } else {
        phrase == was.phrases[index]
      }
    }
}

pub spec fn inherits(was: Phrase, now: Phrase, removed: Phrase) -> Bool {
  now == Phrase { ..was, cells: now.cells, rest: now.rest }
    and now.rest == (if (was.rest?.units else 0) == 0 { removed.rest } else { was.rest })
    and now.cells.size == was.cells.size == removed.cells.size
    and every source, cell in was.cells {
      now.cells[source] == Cell { ..cell, cue: cell.cue else removed.cells[source].cue }
    }
}

// The new take comes last, and contains nothing yet.
pub spec fn adds_take(was: Song, now: Song) -> Bool {
  changes_only_table(was, now)
    and now.takes.size == was.takes.size + 1
    and was.takes.is_prefix_of(now.takes)
    and now.phrases.size == was.phrases.size
    and every at, phrase in now.phrases {
      phrase == Phrase { ..was.phrases[at], cells: phrase.cells }
        and phrase.cells == was.phrases[at].cells + [Cell {}]
    }
}

// Its own pins are dropped. Each of the others moves with its take, even if two takes look alike.
pub spec fn removes_take(was: Song, now: Song, source: Size) -> Bool {
  changes_only_table(was, now)
    and source < was.takes.size
    and now.takes == was.takes.without(source)
    and now.phrases.size == was.phrases.size
    and every at, phrase in now.phrases {
      phrase == Phrase { ..was.phrases[at], cells: phrase.cells, pin: phrase.pin }
        and phrase.cells == was.phrases[at].cells.without(source)
        and if was.phrases[at].pin is some(pinned) and pinned != source {
          phrase.pin is some(pin) and pin == if pinned < source { pinned } else { pinned - 1 }
        } else {
          phrase.pin is none
        }
    }
}

// A form changes only what it's about. So none changes a rating, a pin or a held note, or mutes or
// unmutes a take. Only the one for a start time changes a start time.
pub spec fn enters_form(was: Song, now: Song, subject: Subject) -> Bool {
  match subject {
    :new_phrase(at) => inserts_phrase(was, now, at)
    :phrase(at) => changes_only_phrase(was, now, at)
      and now.phrases[at] == Phrase {
        ..was.phrases[at],
        name: now.phrases[at].name,
        beats: now.phrases[at].beats,
        rest: now.phrases[at].rest,
      }
    :new_take => adds_take(was, now)
      and has_own_name(now.takes, was.takes.size)
      and now.takes[was.takes.size].status is none
    :old_take(source) => changes_only_take(was, now, source)
      and has_own_name(now.takes, source)
      and now.takes[source].status == was.takes[source].status
    :cue(at, source) => changes_only_cell(was, now, at, source)
      and now.phrases[at].cells[source].rating == was.phrases[at].cells[source].rating
    :settings => now.takes == was.takes and now.phrases == was.phrases
  }
}

pub spec fn has_own_name(takes: [Take], source: Int) -> Bool {
  0 <= source < takes.size
    and every other in 0..takes.size { other == source or takes[other].name != takes[source].name }
}

// A pin on a take that lacks the phrase would leave the song with no comp.
pub spec fn has_sound_pins(song: Song) -> Bool {
  every phrase in song.phrases {
    phrase.pin is not some(pin)
      or (pin < phrase.cells.size and phrase.cells[pin].rating is not none)
  }
}

pub spec fn changes_only_table(was: Song, now: Song) -> Bool {
  now == Song { ..was, takes: now.takes, phrases: now.phrases }
}

pub spec fn changes_only_take(was: Song, now: Song, source: Size) -> Bool {
  changes_only_table(was, now)
    and now.phrases == was.phrases
    and source < was.takes.size == now.takes.size
    and every other in 0..was.takes.size { other == source or now.takes[other] == was.takes[other] }
}

pub spec fn changes_only_phrases(was: Song, now: Song) -> Bool {
  changes_only_table(was, now) and now.takes == was.takes
}

pub spec fn changes_only_phrase(was: Song, now: Song, at: Size) -> Bool {
  changes_only_phrases(was, now)
    and at < was.phrases.size == now.phrases.size
    and every other, phrase in was.phrases { other == at or now.phrases[other] == phrase }
}

pub spec fn changes_only_cell(was: Song, now: Song, at: Size, source: Size) -> Bool {
  changes_only_phrase(was, now, at)
    and now.phrases[at] == Phrase { ..was.phrases[at], cells: now.phrases[at].cells }
    and source < was.phrases[at].cells.size == now.phrases[at].cells.size
    and every other, cell in was.phrases[at].cells {
      other == source or now.phrases[at].cells[other] == cell
    }
}
