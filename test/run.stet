// Plays the built program, PROGRAM, on a terminal of its own, knowing only what's on the screen. It
// gives up on every crowd to learn the answers, and then plays the same carnival with them. Last,
// it leaves a random carnival early, and comes back to it by its number.
import exec
import net
import settings
import tasks
import extra/tui

const crowds = 10

// `screen` is a terminal emulator, which the program's output is played on.
type Player { terminal: net.ConnId, screen: tui.Pane }

fn Player.sees(self) -> Text { @screen.frame(0).text().words().list().join(" ") }

fn Player.press(edit self, keys: Str, until: Str) {
  @terminal.add(keys.bytes)
  while not @sees().contains(until) {
    output = tasks.limit_waits(30s, () => @terminal.next()) catch _ { none }
    _ = @screen.push(output else panic("it didn't show {until}, but {@sees()}"))
  }
}

// Starts the program, at random if there's no `carnival`, and runs `play`, which has to quit.
fn with_game<E>(carnival: Int?, play: fn(edit Player) fails E) {
  program = settings.program("PROGRAM") else panic("PROGRAM isn't set")
  options = exec.Start {
    input: :terminal,
    output: :terminal,
    rows: 24,
    columns: 80,
    input_permit: exec.any_input(),
  }

  attempt = match carnival {
    some(number) => exec.start("{program} {number}", options)
    none => exec.start("{program}", options)
  }

  :started(child) = attempt else panic("it didn't start")
  terminal = Exec.stream(child, :input) else panic("it has no terminal")
  var player = Player { terminal, screen: tui.Pane.new(80, 24, 0) }
  player.press("", until: "enter start")
  play(edit player)

  // Read to the end, since it can't end while the terminal's buffer is full.
  while tasks.limit_waits(30s, () => player.terminal.next()) is not none {}
  if not exec.wait_for_end(child) is :exited(0) { panic("it didn't end cleanly") }
}

fn Player.learn_answer(edit self) -> Text {
  @press("\x1b", until: "give up this crowd")
  @press("g", until: "Give up this crowd?")
  @press("\t\r", until: "The messenger goes home")
  @press("", until: ". enter ")
  shown = @sees()
  (_, some(rest)) = shown.cut_text("your friend is: ") else panic("there's no answer in {shown}")
  rest.cut('.').0
}

fn pasted(text: Str) -> Text { "\x1b[200~{text}\x1b[201~" }

// There's no limit on a line's length, so this pastes a long one.
fn Player.ramble(edit self) {
  @press(pasted("beside someone ".repeat(5000)), until: "Words 5000 of")
  @press("\r", until: "The messenger won't go. That's more words than the budget allows.")
  @press("\x15" + pasted("not left of someone not red ".repeat(2500)), until: "Words 10000 of")
  @press("\x15" + pasted("bl\u{2060}ue blue\u{200b}bell red ".repeat(3000)), until: "Words 6000 of")
  @press("\x1b", until: "back to the crowd")
  @press("q\r", until: "Words 6000 of")
  @press("\x15" + pasted("um ".repeat(20_000)), until: "Words 0 of")
}

// Quits in the first crowd, and returns how it and its heading looked while no arms were moving.
fn Player.glance_and_quit(edit self) -> Text {
  @press("\r", until: "escape help")
  @press("tall short", until: "Nobody is waving")
  seen = @sees().cut_text("Your friend is:").0
  @press("\x1b", until: "give up this crowd")
  @press("q", until: "Quit this carnival?")
  @terminal.add("\t\r".bytes)
  seen
}

fn replay_a_random_carnival() {
  var first = "", again = ""
  with_game(none, (edit player) => { first = player.glance_and_quit() })
  (_, some(rest)) = first.cut_text("Carnival ") else panic("there's no number in {first}")
  number = rest.cut(' ').0.to_int() else panic("there's no number in {first}")
  with_game(number, (edit player) => { again = player.glance_and_quit() })
  if again != first { panic("carnival {number} showed {first}, and then {again}") }
}

fn main() {
  var answers = List<Text>()
  with_game(2027, (edit player) => {
    for number in 1..=crowds {
      player.press("\r", until: "Crowd {number} of")
      answers.push(player.learn_answer())
    }

    player.press("\r", until: "You scored 0 of 1000")
    player.press("", until: "ask for carnival 2027.")
    player.terminal.add("q".bytes)
  })

  with_game(2027, (edit player) => {
    for at, answer in answers {
      player.press("\r", until: "Crowd {at + 1} of")
      if at > 0 { player.press("", until: "Tip 10") }
      if at == crowds - 1 { player.ramble() }
      player.press("{answer}\r", until: "for 100 points")
    }

    player.press("\r", until: "You scored 1000 of 1000")
    player.terminal.add("q".bytes)
  })

  replay_a_random_carnival()
}
