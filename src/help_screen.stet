// How to play. It's shown as a welcome at the start, and as the help when Esc is pressed.
import extra/term_ui as ui
import extra/tui { Frame }
import ./app { App }
import ./costume { Costume }
import ./crowd { Reveler }
import ./figure
import ./palette
import ./round { best_points, tip_points, word_price }
import ./stage

const friend = Costume { height: :tall, hat: :plumed, mask: :red, role: :piper }

const troupe = [
  Costume { height: :short, hat: :crowned, mask: :green, role: :juggler },
  Costume { height: :tall, hat: :horned, mask: :gold, role: :piper },
  friend,
  Costume { height: :short, hat: :horned, mask: :blue, role: :drummer },
  Costume { height: :tall, hat: :crowned, mask: :green, role: :juggler },
]

const examples: List<(Text, Text)> = [
  ("tall red mask", "your friend is tall, and has a red mask"),
  ("red beside a drummer", "a drummer is just to their left or right"),
  ("left of a drummer", "just left of one, as you see the screen"),
  ("beside a drummer above a piper", "that drummer is just above a piper"),
  ("beside a drummer and above a piper", "your friend is just above the piper"),
  ("not a red drummer", "a drummer whose mask isn't red"),
  ("not beside a red drummer", "no red drummer is on either side"),
  ("not right of anyone", "your friend is the first in their row"),
]

pub fn show_welcome(edit state: App) {
  page(state.is_offbeat, () => {
    if ui.is_pressed(:enter, help: "start") { state.show_crowd() }
    if ui.is_pressed(:char('q'), help: "quit") { ui.quit() }
  })
}

pub fn show(edit state: App) {
  page(state.is_offbeat, () => {
    if ui.is_pressed(:escape, help: "back to the crowd") or ui.is_pressed(:enter) {
      state.show_crowd()
    }

    if state.game.current.outcome is none
        and ui.is_pressed(:char('g'), help: "give up this crowd") {
      state.ask(:give_up)
    }

    if ui.is_pressed(:char('q'), help: "quit") { state.ask(:quit) }
  })
}

fn page(is_offbeat: Bool, keys: fn()) {
  ui.label("D E S C R I B E   Y O U R   F R I E N D", style: palette.accent, align: :center)
  ui.styled_text(stage.bunting())
  ui.column(height: :fill, gap: 1, padding: (2, 0), () => {
    // There's no row to spare for a gap under the troupe.
    ui.column(() => {
      ui.canvas(height: :fixed(figure.height), (edit frame) => draw_troupe(edit frame, is_offbeat))
      ui.text(
        "Your friend is somewhere in the carnival, marked ♥ for you alone, and a messenger needs a description. As you type, everyone who fits it waves. When only your friend is waving, press Enter."
      )
    })

    ui.column(() => {
      for (typed, meaning) in examples {
        ui.row(() => {
          ui.label(typed, style: palette.strong, width: :fixed(36))
          ui.label(meaning, style: palette.muted)
        })
      }
    })

    ui.text(
      "Each word takes {word_price} points from your purse, and the briefest description leaves you {best_points}. Each crowd has a word budget. The messenger knows only the words that are listed next to the crowd. Any other word is free and ignored. A star earns a tip of {tip_points} for the next purse, but no crowd pays over {best_points}."
    )
  })

  ui.column(padding: (2, 0), () => {
    keys()
    ui.key_help()
  })
}

fn draw_troupe(edit frame: Frame, is_offbeat: Bool) {
  left = stage.centered_start(troupe.size * stage.spacing, frame.columns)
  for at, looks in troupe {
    is_friend = looks == friend
    person = Reveler { row: 1, column: at, costume: looks }
    drawn = stage.draw_reveler(person, is_friend, is_waving: is_friend, is_offbeat: is_offbeat)
    frame.put_frame(left + at * stage.spacing, 0, drawn)
  }
}
