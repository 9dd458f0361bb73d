// Plays the screens beside a plain model of the carnival, and compares them after every move.
import random
import ./levels { Level }
import ./moves { Move }
import ./onlooker { heading_on, look_at }
import ./players { Player, expect_shown, on_no, on_yes, sight_of, tip_notice }
import ./puzzle { Puzzle }
import ./words

// The rules of a whole carnival, kept apart from App, Game and Round. It follows the keys, and says
// what the screen should show.
type Model {
  number: Int = 1,
  line: Text = "",
  ending: Ending? = none,
  score: Int = 0,
  tip: Int = 0,
  has_star: Bool = false,
  page: Page = :crowd,
}

type Ending = won | gave_up
type Page = crowd | help | giving_up(is_yes: Bool) | scores

fn Model.press(edit self, key: Char, dealt: Puzzle) {
  match @page {
    :scores => if key == 'n' { self = Model {} }
    :help => if key == 'g' and @ending is none {
      @page = :giving_up(false)
    } else if key is '\r' | '\x1b' {
      @page = :crowd
    }
    :giving_up(is_yes) => if key == '\t' {
      @page = :giving_up(not is_yes)
    } else if key is '\r' | '\x1b' {
      if key == '\r' and is_yes { @ending = :gave_up }
      @page = :crowd
    }
    :crowd if key == '\x1b' => @page = :help
    :crowd if @ending is none => @edit_line(key, dealt)
    :crowd if key != '\r' => {}
    :crowd if @number == 10 => @page = :scores
    :crowd => self = Model {
      number: @number + 1,
      score: @score,
      tip: if @has_star { 10 } else { 0 },
    }
  }
}

fn Model.edit_line(edit self, key: Char, dealt: Puzzle) {
  match key {
    '\x7f' => _ = @line.pop()
    '\x15' => @line.clear()
    '\t' => {}
    '\r' => {
      said = words.hear(@line)
      sight = sight_of(dealt, said)
      if sight.waving == sight.has_hearts and said.size <= dealt.level.budget {
        @ending = :won
        @has_star = said.size == dealt.answer.size
        @score += min(100 + @tip - 20 * (said.size - dealt.answer.size), 100)
      }
    }
    else => @line.push_char(key)
  }
}

fn Model.check(self, screen: Str, carnival: u32, dealt: Puzzle) {
  match @page {
    :scores => expect screen.contains("You scored {@score} of 1000.")
    :help => expect screen.contains("back to the crowd")
    :giving_up(is_yes) =>
      expect_shown(screen, ["Give up this crowd?", if is_yes { on_yes } else { on_no }])
    :crowd => {
      tip = if @tip > 0 and @ending is none { " Tip 10" } else { "" }
      expect heading_on(screen)
        == "{Level.all[@number - 1].title} Crowd {@number} of 10{tip} Carnival {carnival} Score {@score}"
      expect screen.contains("★") == @has_star
      expect screen.contains(tip_notice) == (@has_star and @number < 10)
      expect screen.contains("Found in") == (@ending == :won)
      said = if @ending == :gave_up { dealt.answer } else { words.hear(@line) }
      expect look_at(screen) == sight_of(dealt, said)
      if @ending is none { check_remarks(screen, dealt, said.size, @tip) }
    }
  }
}

// What's written under the crowd has to agree with the arms that can be seen.
fn check_remarks(screen: Str, dealt: Puzzle, used: Size, tip: Int) {
  seen = look_at(screen)
  raised = seen.count_waving()
  remark: Text = if used > dealt.level.budget {
    "more words than the budget allows"
  } else if seen.waving == seen.has_hearts {
    "Only your friend is waving!"
  } else if raised == 0 {
    "Nobody is waving."
  } else if seen.waving[dealt.friend] {
    "along with {raised - 1} other"
  } else {
    "Your friend isn't waving."
  }

  expect screen.contains(remark) and screen.contains("Words {used} of {dealt.level.budget} ")

  purse = 100 + 20 * dealt.answer.size + tip
  offer: Text = if tip > 0 and used == dealt.answer.size {
    "110, pays 100"
  } else {
    "{purse - 20 * used}"
  }

  expect screen.contains("Purse {purse} - {used}×20 = {offer}  ") == (used <= dealt.level.budget)
}

// The moves whose keys the model can follow.
type Step = Move
  where it is :say(_)
    | :pad
    | :mumble
    | :erase
    | :clear
    | :enter
    | :escape
    | :tab
    | :letter_g
    | :type_answer

// Takes these steps on the screen and in the model, and returns the scores of the carnivals that
// end.
fn play_beside_model(seed: u32, steps: [Step]) -> List<Int> {
  var player = Player.at_crowd(seed, 1)
  var model = Model {}, scores = List<Int>()
  for step in steps {
    dealt = player.puzzle()
    keys = step.keys(dealt)
    for key in keys.chars { model.press(key, dealt) }
    screen = player.press(keys)
    model.check(screen, player.state.game.seed, player.puzzle())
    if model.page is :scores and step is :enter { scores.push(model.score) }
  }

  scores
}

test "the remarks under the crowd are right for each count of words and of wavers" {
  var player = Player()
  line = each("", "blue", "red", "red blue", "blue ".repeat(4), "blue ".repeat(5))
  screen = player.press(line)
  check_remarks(screen, player.puzzle(), words.hear(line).size, tip: 0)
}

test "the screen agrees with a plain model of the carnival" (seed: u32, steps: List<Step>) {
  _ = play_beside_model(seed, steps.first_items(40))
}

test "the screen and the model agree on the tips, however three crowds in a row end" {
  endings: List<List<Step>> = [
    [:type_answer, :enter, :enter],
    [:type_answer, :pad, :enter, :enter],
    [:escape, :letter_g, :tab, :enter, :enter],
  ]
  _ = play_beside_model(7, each(endings) + each(endings) + each(endings))
}

// Generated steps seldom get past the first few crowds.
test "the screen and the model agree all through a long random walk to the scores" {
  seed = each(0..3)
  var rng = random.new(seed), steps = List<Step>()
  for _ in 0..70 {
    said = Move.say(words.vocabulary[rng.below(words.vocabulary.size)])
    runs: List<List<Step>> = [
      [:type_answer, :enter, :enter],
      [:type_answer, :pad, :mumble, :enter],
      [:type_answer, :pad, :pad, :pad, :pad, :enter],
      [:escape, :letter_g, :tab, :enter, :enter],
      [:escape, :letter_g, said, :enter],
      [:escape, :letter_g, :tab, :escape],
      [said, :enter],
      [said, :erase, :clear],
      [:escape, said, :escape],
    ]
    steps += runs[rng.below(runs.size)]
  }

  expect play_beside_model(u32(seed), steps).any(score => score > 0)
}
