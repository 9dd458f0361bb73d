// Frames the screen that's showing.
import extra/term_ui as ui
import ./app { App }
import ./help_screen
import ./palette
import ./play_screen
import ./question_screen
import ./score_screen
import ./stage { width }

const wave_beat = 400ms
const min_height = 24

// Any more would only move the crowd away from the line that's typed.
const max_height = 29

// This runs again after every key or timer, so change the state only inside a handler.
pub fn show(edit state: App) {
  ui.with_size((columns, rows) => {
    if columns < width or rows < min_height {
      return cover_crowd(edit state, (edit _covered) => show_too_small(columns, rows))
    }

    if ui.every("wave", wave_beat) { state.is_offbeat = not state.is_offbeat }

    size = (columns, rows)
    match state.screen {
      :playing => show_in_middle(size, () => play_screen.show(edit state))
      :welcome => show_page(edit state, size, help_screen.show_welcome)
      :help => show_page(edit state, size, help_screen.show)
      :question(question, chosen) => show_page(
        edit state,
        size,
        (edit asked) => question_screen.show(edit asked, question, chosen),
      )
      :scores => show_page(edit state, size, score_screen.show)
    }
  })
}

fn show_too_small(columns: Size, rows: Size) {
  ui.text(
    "The crowd needs a terminal of {width} by {min_height}, and this one is {columns} by {rows}. Make it larger, or press Ctrl-C to quit."
  )
}

// Shows a screen in the crowd's place.
fn show_page(edit state: App, size: (Size, Size), page: fn(edit App)) {
  cover_crowd(edit state, (edit covered) => show_in_middle(size, () => page(edit covered)))
}

// Whatever isn't the crowd is shown through this, so that the player's line stays as they left it.
// The dialog keeps keys from reaching the hidden line, and the overlay hides the dialog's own box.
fn cover_crowd(edit state: App, cover: fn(edit App)) {
  play_screen.show_hidden_line(state.game.current)
  ui.dialog("cover", "", () => {
    ui.overlay(:top_left, width: :fill, height: :fill, () => cover(edit state))
  })
}

fn show_in_middle(size: (Size, Size), screen: fn()) {
  (columns, rows) = size
  height = min(rows, max_height)
  margin = ((columns - width) / 2, (rows - height) / 2)
  ui.column(height: :fill, padding: margin, style: palette.plain, () => {
    ui.column(width: :fixed(width), height: :fixed(height), screen)
  })
}
