// Draws the crowd on its steps, and the vocabulary.
import extra/tui { Color, Frame, Run, Style }
import ./costume { traits }
import ./crowd { Reveler, max_columns }
import ./figure { Pose }
import ./palette
import ./round { Round }
import ./words { Word }

// Every screen is laid out for a terminal of this many columns.
pub const width = 80

pub const spacing = figure.width + 1

pub const crowd_width = max_columns * spacing + 1

// Those who wave are lit up. The steps alternate in shade, to keep one row's feet apart from the
// next row's hats.
table backdrop(is_friend: Bool, is_waving: Bool, is_even_row: Bool) -> Color {
  true  | true  | _     => :numbered(90)
  true  | false | _     => :numbered(53)
  false | true  | true  => :numbered(239)
  false | true  | false => :numbered(238)
  false | false | true  => :numbered(234)
  false | false | false => palette.night
}

// Returns where to start something so that it's in the middle of `room`. Just after a resize, the
// view runs once with its old margins, so there may be too little room. That pass isn't shown.
pub fn centered_start(size: Size, room: Size) -> Size { max(room - size, 0) / 2 }

// `is_offbeat` changes as time passes, which makes the arms move.
pub fn draw_crowd(edit frame: Frame, played: Round, is_offbeat: Bool) {
  level = played.puzzle.level
  has_room_for_gaps = frame.rows >= level.rows * (figure.height + 1) - 1
  gap = if has_room_for_gaps { 1 } else { 0 }
  left = centered_start(level.columns * spacing - 1, frame.columns)
  top = centered_start(level.rows * (figure.height + gap) - gap, frame.rows)
  for at, person in played.puzzle.everyone {
    frame.put_frame(
      left + person.column * spacing,
      top + person.row * (figure.height + gap),
      draw_reveler(person, at == played.puzzle.friend, played.waving[at], is_offbeat),
    )
  }
}

pub fn draw_reveler(person: Reveler, is_friend: Bool, is_waving: Bool, is_offbeat: Bool) -> Frame {
  // Neighbors wave out of step with each other.
  is_early = (person.row + person.column) % 2 == 0
  wave: Pose = if is_early == is_offbeat { :arms_up } else { :arms_out }
  background = backdrop(is_friend, is_waving, person.row % 2 == 0)
  figure.draw(person.costume, if is_waving { wave } else { :still }, is_friend, background)
}

// The looks take a row each, which leaves four rows for the other words and their signs.
const signed_rows: List<List<(Text, Word)>> = [
  [("← → ", :link(:beside))],
  [("←", :link(:left)), ("→", :link(:right))],
  [("↑", :link(:above)), ("↓", :link(:below))],
  [("+", :also), ("×", :deny)],
]

// Lists every word with its picture. Those in the description stand out.
pub fn draw_vocabulary(edit frame: Frame, said: [Word]) {
  height = traits.size + signed_rows.size
  top = centered_start(height, frame.rows)
  for row in top..top + height { frame.put(0, row, "│", palette.muted) }

  for at, worn in traits {
    figure.draw_trait(edit frame, 2, top + at, worn, palette.night)
    draw_word(edit frame, 6, top + at, :trait(worn), said)
  }

  for at, signed in signed_rows {
    row = top + traits.size + at
    for place, (sign, word) in signed {
      column = if place == 0 { 2 } else { 9 }
      frame.put(column, row, sign, palette.muted)
      draw_word(edit frame, column + sign.char_count(), row, word, said)
    }
  }
}

fn draw_word(edit frame: Frame, column: Int, row: Int, word: Word, said: [Word]) {
  style = if said.has(word) { palette.accent } else { palette.plain }
  frame.put(column, row, word.spelling(), style)
}

// Returns a string of pennants that spans the screen.
pub fn bunting() -> List<Run> {
  tints = [palette.rose, palette.ice, palette.lilac]
  List.filled_by(width, column => if column % 3 == 1 {
    Run { text: "▼", style: Style { ..palette.plain, color: tints[column / 3 % tints.size] } }
  } else {
    Run { text: "‾", style: palette.muted }
  })
}
