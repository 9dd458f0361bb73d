// The ten crowds of a carnival, and how they differ.

// `costumes` is how many the crowd has to choose from. `reach` is how many neighbors away a
// description has to lead, and `briefest` is the fewest words that will do.
pub table Level | title: Str | rows: Size | columns: Size | costumes: Size | reach: Size
    | briefest: Size | budget: Size {
  quay     | "The Quay"            | 2 | 5 | 72 | 0 | 1 | 4
  market   | "The Fish Market"     | 3 | 6 | 72 | 0 | 2 | 4
  bridge   | "The Lantern Bridge"  | 4 | 8 | 72 | 0 | 3 | 5
  arcade   | "The Arcade"          | 3 | 6 | 8  | 1 | 3 | 6
  fountain | "The Fountain"        | 4 | 7 | 8  | 1 | 3 | 6
  opera    | "The Opera Steps"     | 4 | 8 | 6  | 1 | 4 | 7
  cloister | "The Cloister"        | 3 | 7 | 4  | 2 | 4 | 7
  palace   | "The Palace Stairs"   | 4 | 8 | 4  | 2 | 5 | 8
  mirrors  | "The Hall of Mirrors" | 4 | 8 | 3  | 2 | 5 | 8
  midnight | "Midnight"            | 4 | 8 | 3  | 2 | 6 | 9
}

// Looks are enough in three crowds, then three need neighbors, and four need their neighbors too.
claim Level.all.size == 10

claim every level: Level {
  level.reach == if Int(level) < 3 { 0 } else if Int(level) < 6 { 1 } else { 2 }
}

claim every level: Level { 2 <= level.budget - level.briefest <= 3 }
