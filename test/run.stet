// Plays the built program, PROGRAM, on a terminal of its own, knowing only what's on the screen. It
// gives up on every crowd to learn the answers, and then plays the same carnival with them.
import exec
import net
import settings
import tasks
import extra/tui

const crowds = 10

// `screen` is a terminal emulator, which the program's output is played on.
type Player { terminal: net.ConnId, screen: tui.Pane }

fn Player.sees(self) -> Text { @screen.frame(0).text().words().list().join(" ") }

fn Player.press(edit self, keys: Str, until: Str) {
  @terminal.add(keys.bytes)
  while not @sees().contains(until) {
    output = tasks.limit_waits(30s, () => @terminal.next()) catch _ { none }
    _ = @screen.push(output else panic("it didn't show {until}, but {@sees()}"))
  }
}

// Starts the program, runs `play` from the first crowd to the scores, and quits.
fn with_game<E>(play: fn(edit Player) fails E) {
  program = settings.program("PROGRAM") else panic("PROGRAM isn't set")
  options = exec.Start {
    input: :terminal,
    output: :terminal,
    rows: 24,
    columns: 80,
    input_permit: exec.any_input(),
  }

  :started(child) = exec.start("{program} 2027", options) else panic("it didn't start")
  terminal = Exec.stream(child, :input) else panic("it has no terminal")
  var player = Player { terminal, screen: tui.Pane.new(80, 24, 0) }
  player.press("", until: "enter start")
  play(edit player)
  player.terminal.add("q".bytes)

  // Read to the end, since it can't end while the terminal's buffer is full.
  while tasks.limit_waits(30s, () => player.terminal.next()) is not none {}
  if not exec.wait_for_end(child) is :exited(0) { panic("it didn't end cleanly") }
}

fn Player.learn_answer(edit self) -> Text {
  @press("\x1b", until: "give up this crowd")
  @press("g", until: "Give up this crowd?")
  @press("\t\r", until: "The messenger goes home")
  @press("", until: ". enter ")
  shown = @sees()
  (_, some(rest)) = shown.cut_text("your friend is: ") else panic("there's no answer in {shown}")
  rest.cut('.').0
}

fn pasted(text: Str) -> Text { "\x1b[200~{text}\x1b[201~" }

// There's no limit on a line's length, so this pastes a long one.
fn Player.ramble(edit self) {
  @press(pasted("beside someone ".repeat(5000)), until: "Words 5000 of")
  @press("\r", until: "The messenger won't go. That's more words than the budget allows.")
  @press("\x15" + pasted("not left of someone not red ".repeat(2500)), until: "Words 10000 of")
  @press("\x15" + pasted("um ".repeat(20_000)), until: "Words 0 of")
}

fn main() {
  var answers = List<Text>()
  with_game((edit player) => {
    for number in 1..=crowds {
      player.press("\r", until: "Crowd {number} of")
      answers.push(player.learn_answer())
    }

    player.press("\r", until: "You scored 0 of 1000")
    player.press("", until: "ask for carnival 2027.")
  })

  with_game((edit player) => {
    for at, answer in answers {
      player.press("\r", until: "Crowd {at + 1} of")
      if at > 0 { player.press("", until: "Tip 10") }
      if at == crowds - 1 { player.ramble() }
      player.press("{answer}\r", until: "for 100 points")
    }

    player.press("\r", until: "You scored 1000 of 1000")
  })
}
