// Reads a screen's text as a player would, with no color. It learns what each shape in the crowd
// means from the vocabulary on that screen, and shares no code with what drew it.
import ./crowd { Reveler }
import ./helpers { costume_of, squeezed }

// The lists are in reading order.
pub data Sight { everyone: List<Reveler>, has_hearts: List<Bool>, waving: List<Bool> }

pub fn Sight.count_waving(self) -> Int { @waving.count(is_raised => is_raised) }

type Grid { rows: [List<Char>] }

// Returns the cells that are up to `radius` to each side of this one.
fn Grid.around(self, row: Int, column: Int, radius: Int) -> Text {
  @rows[row][column - radius..column + radius + 1].map(cell => "{cell}").join("")
}

// Where a figure's top row is, and the middle of its mask.
pub data Spot { top: Int, column: Int, face: Int }

// Finds the figures to the left of any vocabulary, in reading order. Each mask has a dot in its
// middle, and only the tall have legs two rows below that.
pub fn find_figures(rows: [List<Char>]) -> List<Spot> {
  var spots = List<Spot>()
  for face, cells in rows {
    for column, cell in cells[..cells.find('│') else cells.size] {
      if cell != '.' { continue }
      has_legs =
        rows.get(face + 2) is some(below) and below[column - 1..=column + 1] == ['/', ' ', '\\']
      spots.push(Spot { top: if has_legs { face - 1 } else { face - 2 }, column, face })
    }
  }

  spots.sorted_by(spot => (spot.top, spot.column))
}

pub fn look_at(screen: Str) -> Sight {
  rows = screen.lines().map(line => line.pad_end(256).char_list())
  first_row = (rows.find_where(row => row.has('▼')) else panic("there's no bunting")) + 1
  end_row = rows.find_where(row => row.has('─')) else panic("there's no line under the crowd")
  grid = Grid { rows: rows[first_row..end_row] }

  var legend = Map<Text, Text>()
  for row, cells in grid.rows {
    if cells.find('│') is some(bar) {
      legend[grid.around(row, bar + 3, 1)] = grid.around(row, bar + 9, 4)
    }
  }

  spots = find_figures(grid.rows)
  tops = Set.of(spots.map(spot => spot.top)).keys()
  columns = Set.of(spots.map(spot => spot.column)).keys().sorted()
  Sight {
    everyone: spots.map(spot => Reveler {
      row: tops.count(top => top < spot.top),
      column: columns.count(column => column < spot.column),
      costume: costume_of(looks_at(grid, spot, legend)),
    }),
    has_hearts: spots.map(spot => grid.rows[spot.top][spot.column - 3] == '♥'),
    waving: spots.map(spot => is_waving(grid, spot)),
  }
}

fn looks_at(grid: Grid, spot: Spot, legend: Map<Text, Text>) -> Text {
  var looks = if spot.face == spot.top + 1 { "tall" } else { "short" }
  for row in spot.face - 1..=spot.face + 1 {
    shape = grid.around(row, spot.column, 1)
    word = legend.get(shape) else panic("the vocabulary doesn't show {shape}")
    looks.add(" {word}")
  }

  looks
}

fn is_waving(grid: Grid, spot: Spot) -> Bool {
  beside_face = (grid.rows[spot.face][spot.column - 3], grid.rows[spot.face][spot.column + 3])
  beside_body =
    (grid.rows[spot.face + 1][spot.column - 2], grid.rows[spot.face + 1][spot.column + 2])
  is_raised = beside_face == ('\\', '/') or beside_face == ('|', '|')
  if is_raised == (beside_body == ('/', '\\')) { panic("the arms are neither up nor down") }
  is_raised
}

pub fn heading_on(screen: Str) -> Text { squeezed(screen.lines()[0]) }

// Returns what the messenger hears, which has two rows.
pub fn heard_on(screen: Str) -> Text {
  (_, some(rest)) = screen.cut_text("The messenger hears: ") else panic("nothing was heard")
  squeezed(rest.lines().first_items(2).join(" "))
}

// Returns the answer that's shown when a crowd ends without a star.
pub fn answer_on(screen: Str) -> Text {
  shown = squeezed(screen)
  (_, some(rest)) = shown.cut_text("your friend is: ") else panic("there's no answer in {shown}")
  rest.cut('.').0
}
