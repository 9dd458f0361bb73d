// Frames the screen that's showing.
import extra/term_ui as ui
import ./app { App }
import ./help_screen
import ./palette
import ./play_screen
import ./question_screen
import ./score_screen
import ./stage { width }

const wave_beat = 400ms
const min_height = 24

// Any more would only move the crowd away from the line that's typed.
const max_height = 29

// The size of a terminal that's large enough for the game.
type Room { columns: Size, rows: Size } where columns >= width and rows >= min_height

// This runs again after every key or timer, so change the state only inside a handler.
pub fn show(edit state: App) {
  ui.with_size((columns, rows) => {
    if columns < width or rows < min_height {
      return cover_crowd(edit state, (edit _covered) => show_too_small(columns, rows))
    }

    if ui.every("wave", wave_beat) { state.is_offbeat = not state.is_offbeat }

    room = Room { columns, rows }
    match state.screen {
      :playing => show_in_middle(room, () => play_screen.show(edit state))
      :welcome => show_page(edit state, room, help_screen.show_welcome)
      :help => show_page(edit state, room, help_screen.show)
      :question(question, chosen) => show_page(
        edit state,
        room,
        (edit asked) => question_screen.show(edit asked, question, chosen),
      )
      :scores => show_page(edit state, room, score_screen.show)
    }
  })
}

fn show_too_small(columns: Size, rows: Size) {
  ui.text(
    "The crowd needs a terminal of {width} by {min_height}, and this one is {columns} by {rows}. Make it larger, or press Ctrl-C to quit."
  )
}

// Shows a screen in the crowd's place.
fn show_page(edit state: App, room: Room, page: fn(edit App)) {
  cover_crowd(edit state, (edit covered) => show_in_middle(room, () => page(edit covered)))
}

// Whatever isn't the crowd is shown through this, so that the player's line stays as they left it.
// The dialog keeps keys from reaching the hidden line, and the overlay hides the dialog's own box.
fn cover_crowd(edit state: App, cover: fn(edit App)) {
  play_screen.show_hidden_line(state.game.current)
  ui.dialog("cover", "", () => {
    ui.overlay(:top_left, width: :fill, height: :fill, () => cover(edit state))
  })
}

fn show_in_middle(room: Room, screen: fn()) {
  height = min(room.rows, max_height)
  margin = ((room.columns - width) / 2, (room.rows - height) / 2)
  ui.column(height: :fill, padding: margin, style: palette.plain, () => {
    ui.column(width: :fixed(width), height: :fixed(height), screen)
  })
}
