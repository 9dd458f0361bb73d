import random
import ./crowd
import ./dealer
import ./helpers { squeezed }
import ./levels { Level }
import ./onlooker { find_figures }

// The rows that the largest crowd takes, which is all that the smallest screen has for it.
const crowd_height = crowd.max_rows * figure.height

// Returns the rows of a screen, as lists of cells.
fn cells(frame: Frame) -> List<List<Char>> {
  frame.text().lines().map(line => line.pad_end(frame.columns).char_list())
}

// Cuts out every figure's cells, in reading order.
fn figures_on(frame: Frame) -> List<List<List<Char>>> {
  grid = cells(frame)
  find_figures(grid).map(spot => {
    left = spot.column - figure.width / 2
    grid[spot.top..spot.top + figure.height].map(line => copy line[left..left + figure.width])
  })
}

test "the screen shows everyone whole and in place, and just those who fit with their arms raised" {
  var rng = random.new(7)
  var played = Round.new(dealer.deal(each(Level.all), edit rng), has_tip: false)
  played.describe(each("", "tall", "beside red", "red gold"))
  var frame = Frame.new((crowd_width, each(crowd_height, crowd_height + 4)))
  draw_crowd(edit frame, played, each(false, true))

  shown = figures_on(frame)
  expect shown.size == played.puzzle.everyone.size
  for at, person in played.puzzle.everyone {
    poses: List<Pose> = if played.waving[at] { [:arms_out, :arms_up] } else { [:still] }
    is_friend = at == played.puzzle.friend
    expect poses.any(
      pose => shown[at] == cells(figure.draw(person.costume, pose, is_friend, palette.night))
    )
  }
}

test "the whole vocabulary fits beside the crowd" {
  var frame = Frame.new((width - crowd_width, crowd_height))
  draw_vocabulary(edit frame, [])
  expect words.hear(frame.text()) == words.vocabulary
}

test "each word has the right picture" {
  var frame = Frame.new((width - crowd_width, crowd_height))
  draw_vocabulary(edit frame, [])
  listed = squeezed(frame.text().replace("│", ""))
  expect listed.starts_with("█ tall ▄ short WWW crowned (_) horned _/~ plumed ")
  expect listed.ends_with(
    " [X] drummer o°o juggler -=♪ piper ← → beside ←left →right ↑above ↓below +and ×not"
  )
}

test "just the words that were said stand out in the vocabulary" (said: List<Word>) {
  var frame = Frame.new((width - crowd_width, crowd_height))
  draw_vocabulary(edit frame, said)
  lit = frame.runs().flat_map(runs => runs.filter(run => run.style == palette.accent))
  expect Set.of(lit.map(run => run.text)) == Set.of(said.map(word => Text(word.spelling())))
}

// Returns a figure's runs as a terminal with only 16 colors shows them.
fn in_16_colors(drawn: Frame) -> List<Run> {
  var pane = tui.Pane.new(figure.width * figure.height, 1, 0)
  for runs in drawn.runs() { _ = pane.push(tui.format_runs(runs, :ansi16)) }
  pane.row(0).filter(run => not run.text.is_blank())
}

test "with 16 colors, no part of a figure vanishes or takes on another mask's color" (
  person: Reveler,
) {
  // The bright red, green, yellow and blue are the masks'.
  mask_colors: List<Color> = [
    :red,
    :green,
    :yellow,
    :blue,
    :numbered(9),
    :numbered(10),
    :numbered(11),
    :numbered(12),
  ]
  for is_friend in [false, true] {
    for is_waving in [false, true] {
      runs = in_16_colors(draw_reveler(person, is_friend, is_waving, false))
      for run in runs { expect run.style.color != run.style.background }
      expect runs.filter(run => mask_colors.has(run.style.color)).map(run => run.text) == ["(", ")"]
    }
  }
}

table bright(mask: costume.Mask) -> Color {
  :red   => :numbered(9)
  :green => :numbered(10)
  :gold  => :numbered(11)
  :blue  => :numbered(12)
}

test "a mask is the color that its word says" (person: Reveler) {
  runs = in_16_colors(draw_reveler(person, each(false, true), each(false, true), false))
  face = runs.first_where(run => run.text.contains(".")) else panic("there's no face")
  expect face.style.background == bright(person.costume.mask)
  expect runs.any(run => run.text == "(" and run.style.color == bright(person.costume.mask))
}

test "a stranger is lit up just when they wave" (person: Reveler, is_waving: Bool) {
  runs = in_16_colors(draw_reveler(person, false, is_waving, false))
  expect (runs[0].style.background != :black) == is_waving
}
