// The ten crowds of a carnival, and how they differ.
import ./costume { costume_count }

// How many different costumes a crowd has to choose from. The fewer, the more alike it is.
pub type WardrobeSize = Int where 1 <= it <= costume_count

// `reach` is how many neighbors away a description has to lead, and `briefest` is the fewest words
// that will do. `has_echo` has the dealer repeat the friend's surroundings somewhere else. Chance
// alone so seldom makes a friend take six words that the player would have to wait for it.
pub table Level | title: Str | rows: Size | columns: Size | costumes: WardrobeSize | reach: Size
    | briefest: Size | budget: Size | has_echo: Bool {
  quay     | "The Quay"            | 2 | 5 | costume_count | 0 | 1 | 4 | false
  market   | "The Fish Market"     | 3 | 6 | costume_count | 0 | 2 | 4 | false
  bridge   | "The Lantern Bridge"  | 4 | 8 | costume_count | 0 | 3 | 5 | false
  arcade   | "The Arcade"          | 3 | 6 | 8             | 1 | 3 | 6 | false
  fountain | "The Fountain"        | 4 | 7 | 8             | 1 | 3 | 6 | false
  opera    | "The Opera Steps"     | 4 | 8 | 6             | 1 | 4 | 7 | false
  cloister | "The Cloister"        | 3 | 7 | 4             | 2 | 4 | 7 | false
  palace   | "The Palace Stairs"   | 4 | 8 | 4             | 2 | 5 | 8 | false
  mirrors  | "The Hall of Mirrors" | 4 | 8 | 3             | 2 | 5 | 8 | false
  midnight | "Midnight"            | 4 | 8 | 3             | 2 | 6 | 9 | true
}

// Looks are enough in three crowds, then three need neighbors, and four need their neighbors too.
claim Level.all.size == 10

claim every level: Level {
  level.reach == if Int(level) < 3 { 0 } else if Int(level) < 6 { 1 } else { 2 }
}

claim every level: Level { 2 <= level.budget - level.briefest <= 3 }
