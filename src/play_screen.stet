// The screen on which a crowd is played.
import extra/term_ui as ui
import extra/tui { Run }
import ./app { App }
import ./game { Game }
import ./levels { Level }
import ./palette
import ./prose
import ./round { Objection, Outcome, Round }
import ./stage
import ./words { Word }

const hearing_rows = 2
const hearing_columns = stage.width - 2  // There's a column of padding on each side.

pub fn show(edit state: App) {
  heading(state.game)
  ui.styled_text(stage.bunting())
  ui.row(height: :fill, () => {
    ui.canvas(width: :fixed(stage.crowd_width), (edit frame) => {
      stage.draw_crowd(edit frame, state.game.current, state.is_offbeat)
    })

    ui.canvas((edit frame) => stage.draw_vocabulary(edit frame, state.game.current.said))
  })

  ui.label("─".repeat(stage.width), style: palette.muted)
  ui.column(padding: (1, 0), () => {
    match state.game.current.outcome {
      none => describing(edit state)
      some(outcome) => ended(edit state, outcome)
    }
  })

  if ui.is_pressed(:escape, help: "help") { state.show_help() }
}

fn heading(carnival: Game) {
  played = carnival.current
  level = played.puzzle.level
  ui.row(gap: 2, padding: (1, 0), () => {
    ui.label(level.title, style: palette.accent)
    ui.label("Crowd {Int(level) + 1} of {Level.all.size}", style: palette.muted)
    if played.has_tip and played.outcome is none {
      ui.label("Tip {round.tip_points}", style: palette.accent)
    }

    ui.spacer()
    ui.label("Carnival {carnival.seed}", style: palette.muted)
    ui.label("Score {carnival.score()}", style: palette.strong)
  })
}

// Draws the line with no height. A text input forgets its cursor and its undo in any frame that
// leaves it out, and this keeps them while something else is on the screen.
pub fn show_hidden_line(played: Round) {
  if played.outcome is none {
    ui.column(height: :fixed(0), () => { _ = line_input(played) })
  }
}

// Returns the new line if it has been edited, and whether Enter was pressed. Returning an unedited
// line too would copy it on every pass, and it may be very long.
fn line_input(played: Round) -> (Text?, Bool) {
  var line = copy played.line
  is_sent = ui.text_input("description", edit line, placeholder: example(played.puzzle.level))
  if line == played.line { (none, is_sent) } else { (line, is_sent) }
}

fn describing(edit state: App) {
  ui.row(() => {
    ui.label("Your friend is: ", style: palette.accent)
    (edited, is_sent) = line_input(state.game.current)
    if edited is some(line) { state.describe(line) }
    if is_sent { state.send() }
  })

  played = state.game.current
  ui.column(height: :fixed(hearing_rows), () => {
    if played.said.is_empty() {
      ui.text(advice(played.puzzle.level), style: palette.muted)
    } else {
      ui.styled_text(hearing(played.said))
    }
  })

  match played.objection() {
    none => ui.label(
      "Only your friend is waving! Press Enter to send the messenger.",
      style: palette.accent,
    )
    some(reason) if state.was_refused =>
      ui.label("The messenger won't go. {explain(reason)}", style: palette.strong)
    some(reason) => ui.label(explain(reason))
  }

  ui.row(() => {
    ui.label(tally(played), style: palette.muted, width: :fill)
    ui.key_help()
  })
}

// What's cut off couldn't be typed back in, so a long description is told more tersely.
fn hearing(said: [Word]) -> List<Run> {
  var runs: List<Run> = [
    Run { text: "The messenger hears: ", style: palette.muted },
    Run { text: prose.tell(said), style: palette.plain },
  ]
  if tui.wrap(runs, hearing_columns).size > hearing_rows { runs[1].text = prose.tell_tersely(said) }
  runs
}

fn example(level: Level) -> Text {
  match level.reach {
    0 => "type something like: tall red mask"
    1 => "type something like: tall red mask beside a drummer"
    else => "type something like: red beside a drummer above a piper"
  }
}

fn advice(level: Level) -> Text {
  match level.reach {
    0 => "Describe the reveler with the ♥ hearts, in the words on the right. Any other word is free, and ignored."
    1 => "Someone else is dressed just like your friend. Say who your friend is beside, left of, right of, above or below."
    else => "All that you can say of your friend and their neighbors fits a double too. Describe a neighbor's neighbor."
  }
}

table explain(reason: Objection) -> Text {
  :over_budget       => "That's more words than the budget allows."
  :nobody_fits       => "Nobody is waving."
  :friend_doesnt_fit => "Your friend isn't waving."
  :others_fit(count) => "Your friend is waving, along with {count.with_noun("other", "others")}."
}

fn tally(played: Round) -> Text {
  level = played.puzzle.level
  used = played.said.size
  counts = "Words {used} of {level.budget} · Briefest {level.briefest}"
  if used > level.budget { return counts }

  purse = round.purse(level, played.has_tip)
  left = played.left_in_purse()
  sum = "{counts} · Purse {purse} - {used}×{round.word_price} = {left}"
  if played.points_on_offer() is some(offer) and offer < left { "{sum}, pays {offer}" } else { sum }
}

fn ended(edit state: App, outcome: Outcome) {
  played = state.game.current
  answer = played.puzzle.answer
  ui.column(height: :fixed(4), () => {
    match outcome {
      :found(word_count, points) => ui.label(
        "Found in {word_count.with_noun("word", "words")}, for {points} points!",
        style: palette.accent,
      )
      :gave_up =>
        ui.label("The messenger goes home, and you earn no points.", style: palette.accent)
    }

    if outcome.is_briefest(played.puzzle.level) {
      ui.text("★ It can't be said any more briefly.")
    } else {
      ui.text("In {answer.size.with_noun("word", "words")}, your friend is: {prose.tell(answer)}.")
    }

    if state.game.has_earned_tip() {
      ui.text("The messenger tips you {round.tip_points} for the next crowd.")
    }
  })

  next = if state.game.is_over() { "scores" } else { "next crowd" }
  if ui.is_pressed(:enter, help: next) { state.move_on() }
  ui.key_help()
}
