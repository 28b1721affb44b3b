// The edit list as a project for the Reaper editor.
import unicode
import ./checks
import ./clips { Clip }
import ./edit_list { Entry, NotReady }
import ./rules
import ./sheet { Sheet }
import ./song { Seconds, Song, Tempo, decimal_text, phrase_numbers }

pub type Rate = Decimal(6)

// Times are in milliseconds. `position` and `length` are on the backing track, and `offset` is in
// the audio file.
pub data Item { clip: Clip, position: Int, length: Int, offset: Int, rate: Rate, file: Text }

// `warnings` has the list's Check lines.
pub data Project { tempo: Tempo, items: List<Item>, warnings: List<Text> }

pub fn of_sheet(sheet: Sheet) -> Project {
  // The project has just the list's clips, at the list's places, from their own takes' files.
  claim if succeeds {
    sheet.song.backing_tempo == result.tempo
      and sheet.comp is some(comp)
      and clips.are_clips_of(
        result.items.map(item => item.clip),
        sheet.song,
        comp.path,
        comp.path.size,
      )
      and every item in result.items { is_in_place(item, sheet.song, comp.path, result.tempo) }
  }

  // Nothing from a muted take is in it.
  claim if succeeds {
    every item in result.items { sheet.song.takes[item.clip.source].status is none }
  }

  song = sheet.song
  tempo = song.backing_tempo
    else fail NotReady { reasons: ["The song needs a backing tempo. Open it, and set one with c."] }

  (_, list) = edit_list.of_sheet(sheet)

  chosen = Set.of(list.entries.map(entry => entry.clip.source)).keys()
  reasons = chosen.filter_map(source => file_problem(song, source))
  if not reasons.is_empty() { fail NotReady { reasons } }

  items = list.entries.map(entry => item_of(entry, song, tempo))
  Project { tempo, items, warnings: checks.lines(song, list) }
}

// Reaper has no way to escape a character in a quoted name.
fn file_problem(song: Song, source: Size) -> Text? {
  (name, file) = (song.takes[source].name, song.takes[source].file)
  if unicode.trim(file).is_empty() { return "There's no audio file for take {name}." }
  if file.has('"') or file.chars.any(char => char.is_unsafe_to_print()) {
    return "The audio file of take {name} has a double quote or a control character in its name."
  }

  none
}

fn item_of(entry: Entry, song: Song, tempo: Tempo) -> Item {
  require entry.clip.source < song.takes.size, 0 <= entry.span.start < entry.span.end

  claim is_stretched(result, entry.span.end - entry.span.start, song, tempo)

  recording = song.takes[entry.clip.source]
  Item {
    clip: entry.clip,
    position: entry.position,
    length: (entry.span.end - entry.span.start).mul_div(
      recording.tempo.units, tempo.units, :half_up,
    ) else panic("no song lasts for millions of years"),
    offset: entry.span.start,
    rate: Rate.from_ratio(tempo.units, recording.tempo.units, :half_up)
      else panic("a tempo isn't 0"),
    file: recording.file,
  }
}

pub spec fn is_in_place(item: Item, song: Song, path: [Size], tempo: Tempo) -> Bool {
  Clip { source, first, end } = item.clip
  recorded = rules.end_time(song, end - 1, source) - rules.start_time(song, first, source)
  is_stretched(item, recorded, song, tempo)
    and item.file == song.takes[source].file
    and item.position == rules.position(song, path, first)
    and item.offset == rules.start_time(song, first, source)
}

// Whether it plays `recorded` milliseconds of its take at the backing tempo.
pub spec fn is_stretched(item: Item, recorded: Int, song: Song, tempo: Tempo) -> Bool {
  song.takes.get(item.clip.source) is some(recording)
    and is_nearest(item.length, recorded * recording.tempo.units, tempo.units)
    and is_nearest(item.rate.units, 1_000_000 * tempo.units, recording.tempo.units)
}

// A half goes upward.
pub spec fn is_nearest(rounded: Int, numerator: Int, denominator: Int) -> Bool {
  -denominator < 2 * (rounded * denominator - numerator) <= denominator
}

pub fn Project.text(self) -> Text {
  var text = """
    <REAPER_PROJECT 0.1
      TEMPO {decimal_text(@tempo)} 4 4
      <TRACK
        NAME "Comp"

    """
  for item in @items {
    text += """
          <ITEM
            NAME "{phrase_numbers(item.clip.first, item.clip.end)}"
            POSITION {Seconds.units(item.position)}
            LENGTH {Seconds.units(item.length)}
            SOFFS {Seconds.units(item.offset)}
            PLAYRATE {item.rate} 1
            FADEIN 1 0.005 0
            FADEOUT 1 0.005 0
            <SOURCE WAVE
              FILE "{item.file}"
            >
          >

      """
  }

  text + "  >\n>"
}
