// Frames the screen that's showing.
import extra/term_ui as ui
import ./app { App }
import ./help_screen
import ./palette
import ./play_screen
import ./question_screen
import ./score_screen
import ./stage { width }

const wave_beat = 400ms
const min_height = 24

// Any more would only move the crowd away from the line that's typed.
const max_height = 29

// This runs again after every key or timer, so change the state only inside a handler.
pub fn show(edit state: App) {
  ui.with_size((columns, rows) => {
    if columns < width or rows < min_height {
      play_screen.keep_line(edit state)
      return cover(
        () => ui.text(
          "The crowd needs a terminal of {width} by {min_height}, and this one is {columns} by {rows}. Make it larger, or press Ctrl-C to quit."
        )
      )
    }

    if ui.every("wave", wave_beat) { state.is_offbeat = not state.is_offbeat }

    if state.screen is :playing {
      centered(columns, rows, () => show_screen(edit state))
    } else {
      play_screen.keep_line(edit state)
      cover(() => centered(columns, rows, () => show_screen(edit state)))
    }
  })
}

fn centered(columns: Size, rows: Size, screen: fn()) {
  height = min(rows, max_height)
  margin = ((columns - width) / 2, (rows - height) / 2)
  ui.column(height: :fill, padding: margin, style: palette.plain, () => {
    ui.column(width: :fixed(width), height: :fixed(height), screen)
  })
}

// The dialog keeps keys from reaching the hidden line, and the overlay hides the dialog's own box.
fn cover(screen: fn()) {
  ui.dialog("cover", "", () => ui.overlay(:top_left, width: :fill, height: :fill, screen))
}

fn show_screen(edit state: App) {
  match state.screen {
    :welcome => help_screen.welcome(edit state)
    :playing => play_screen.show(edit state)
    :menu => help_screen.menu(edit state)
    :question(question, chosen) => question_screen.show(edit state, question, chosen)
    :scores => score_screen.show(edit state)
  }
}
