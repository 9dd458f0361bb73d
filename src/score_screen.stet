// The scores at the end of a carnival.
import extra/term_ui as ui
import extra/tui { Style }
import ./app { App }
import ./game { perfect_score }
import ./levels { Level }
import ./palette
import ./round { Outcome }
import ./stage

pub fn show(edit state: App) {
  ui.label("The masks come off", style: palette.accent, align: :center)
  ui.styled_text(stage.bunting())
  ui.column(height: :fill, gap: 1, padding: (12, 1), () => {
    ui.column(() => {
      score_row("Crowd", "Your words", "Briefest", "Points", palette.muted)
      for at, outcome in state.game.outcomes() { crowd_row(Level.all[at], outcome) }
    })

    score = state.game.score()
    ui.label("You scored {score} of {perfect_score}.", style: palette.strong, align: :center)
    ui.label(farewell(score * 100 / perfect_score), style: palette.accent, align: :center)
    ui.label(
      "To meet these crowds again, ask for carnival {state.game.seed}.",
      style: palette.muted,
      align: :center,
    )
  })

  ui.column(padding: (2, 0), () => {
    if ui.is_pressed(:char('n'), help: "new carnival") { state.start_again(game.random_seed()) }
    if ui.is_pressed(:char('q'), help: "quit") { ui.quit() }
    ui.key_help()
  })
}

fn crowd_row(level: Level, outcome: Outcome) {
  used = match outcome {
    :found(word_count, _) => "{word_count}"
    :gave_up => "gave up"
  }

  star = if outcome.is_briefest(level) { "★ " } else { "" }
  score_row(level.title, used, "{level.briefest}", "{star}{outcome.points()}", palette.plain)
}

fn score_row(title: Str, used: Str, briefest: Str, points: Str, style: Style) {
  ui.row(() => {
    ui.label(title, style: style, width: :fill)
    for cell in [used, briefest, points] {
      ui.label(cell, style: style, align: :right, width: :fixed(11))
    }
  })
}

table farewell(percent: Int) -> Str {
  100     => "Not a word wasted. The messenger bows to you."
  80..=99 => "The messenger will ask for you again next year."
  40..=79 => "The messenger is a little out of breath."
  else    => "Your friend had a lovely evening without you."
}
