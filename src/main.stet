// describe-your-friend [CARNIVAL]
//
// Plays Describe Your Friend on the terminal until the player quits.
must only panic explicitly

import cli
import io
import screen_io { ScreenIo }
import terminal
import extra/term_ui as ui
import ./app { App }
import ./game
import ./view

// A game: pick your friend out of a masked crowd in as few words as you can.
data Options {
  seed: u32?,  // play the carnival that has this number, and not a random one
}

Options is cli.Cli { seed as "CARNIVAL" }

// How long the program has to finish after a signal such as SIGTERM.
const time_to_stop = 5s

// Takes over the terminal, runs the view until it ends, and then puts the terminal back.
fn run_on_screen(edit app: App) -> ui.Ending {
  (ending, received) = terminal.full_screen(time_to_stop, screen => with ScreenIo = screen.io() {
    // With the mouse off, text can be selected as usual.
    ui.run(
      edit app,
      ui.Options { uses_mouse: false },
      (edit draft, edit provider) => with ui.View = edit provider { view.show(edit draft) },
    )
  })

  // If a signal stopped the program, it exits by that signal once main has returned.
  if received is some(signal) { Signals.exit_with_signal(signal) }
  ending
}

fn main() -> u8 {
  options = cli.read<Options>("describe-your-friend") catch e { return cli.report(e) }
  var app = App.new(options.seed else game.random_seed())
  ending = run_on_screen(edit app) catch e {
    return io.report(1, "describe-your-friend: can't use the terminal: {e}")
  }

  match ending {
    :quit => 0
    :interrupted => 130  // as a shell reports Ctrl-C
  }
}
