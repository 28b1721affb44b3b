// What the screen shows, and what each key does.
import extra/term_ui as ui
import ./song { Song }

pub fn show(song: Song) {
  ui.label(song.title)
  for phrase in song.phrases {
    ratings = phrase.cells.map(cell => if cell.rating is some(rating) { "{rating}" } else { "·" })
    ui.label("{phrase.name} {ratings.join(" ")}")
  }

  if ui.is_pressed(:char('q')) { ui.quit() }
}
