// Asks before a crowd is given up or a carnival is left. Only Tab leads to Yes, so that a player
// who thinks that they're still typing can't get there. That rules out `ui.button`, which takes
// Space.
import extra/term_ui as ui
import ./app { App, Choice, Question }
import ./palette
import ./stage

pub fn show(edit state: App, question: Question, chosen: Choice) {
  ui.column(height: :fill, gap: 1, () => {
    ui.styled_text(stage.bunting())
    ui.spacer()
    ui.label(question.wording, style: palette.accent, align: :center)
    ui.row(gap: 2, () => {
      ui.spacer()
      for choice in Choice.all { show_choice(choice, is_chosen: choice == chosen) }
      ui.spacer()
    })

    ui.spacer()
  })

  ui.column(padding: (2, 0), () => {
    if ui.is_pressed(:tab, help: "switch") { state.switch_choice() }
    if ui.is_pressed(:enter, help: "take the [ chosen ] answer") { take_choice(edit state) }
    if ui.is_pressed(:escape, help: "no") { state.show_crowd() }
    ui.key_help()
  })
}

// The brackets show which is chosen where there's no color.
fn show_choice(choice: Choice, is_chosen: Bool) {
  if is_chosen {
    ui.label("[ {choice.wording} ]", style: palette.strong)
  } else {
    ui.label("  {choice.wording}  ", style: palette.muted)
  }
}

fn take_choice(edit state: App) {
  match state.screen {
    :question(:give_up, :yes) => state.give_up()
    :question(:quit, :yes) => ui.quit()
    else => state.show_crowd()
  }
}
