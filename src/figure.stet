// Draws one reveler. Each trait has a shape of its own, so the game can be played without color.
//
//       WWW
//     \(o.o)/     (_)
//       [X]      (^.^)
//     ♥ / \ ♥    /o°o\
import extra/tui { Color, Frame, Style }
import ./costume { Costume, Trait }
import ./palette

pub const width = 7
pub const height = 4

// A wave goes back and forth between two poses.
pub type Pose = still | arms_out | arms_up

table shape(worn: Trait) -> Str {
  :height(:tall)  => " █ "
  :height(:short) => " ▄ "
  :hat(:crowned)  => "WWW"
  :hat(:horned)   => "(_)"
  :hat(:plumed)   => "_/~"
  :mask(:red)     => ">.<"
  :mask(:blue)    => "o.o"
  :mask(:green)   => "^.^"
  :mask(:gold)    => "*.*"
  :role(:drummer) => "[X]"
  :role(:juggler) => "o°o"
  :role(:piper)   => "-=♪"
}

table tint(worn: Trait) -> Color {
  :height(_)      => palette.silver
  :hat(:crowned)  => palette.ink
  :hat(:horned)   => palette.ice
  :hat(:plumed)   => palette.lilac
  :mask(:red)     => :numbered(203)
  :mask(:blue)    => :numbered(75)
  :mask(:green)   => :numbered(77)
  :mask(:gold)    => :numbered(220)
  :role(:drummer) => palette.ice
  :role(:juggler) => palette.lilac
  :role(:piper)   => palette.ink
}

// Draws a trait's three cells, on a figure or in the vocabulary.
pub fn draw_trait(edit frame: Frame, column: Int, row: Int, worn: Trait, background: Color) {
  style = if worn is :mask(_) {
    Style { color: :numbered(16), background: tint(worn) }
  } else {
    Style { color: tint(worn), background, bold: true }
  }

  frame.put(column, row, shape(worn), style)
}

pub fn draw(looks: Costume, pose: Pose, is_friend: Bool, background: Color) -> Frame {
  var frame = Frame.new((width, height))
  limbs = Style { color: palette.silver, background }
  for row in 0..height { frame.put(0, row, " ".repeat(width), limbs) }

  // Everyone stands on the bottom row, where only the tall have room for legs.
  top = if looks.height is :tall { 0 } else { 1 }
  if looks.height is :tall { frame.put(2, height - 1, `/ \`, limbs) }

  raised = Style { color: :numbered(231), background, bold: true }
  match pose {
    :still => frame.put(1, top + 2, `/   \`, limbs)
    :arms_out => frame.put(0, top + 1, `\     /`, raised)
    :arms_up => frame.put(0, top + 1, "|     |", raised)
  }

  frame.put(1, top + 1, "(   )", Style { color: tint(:mask(looks.mask)), background, bold: true })
  draw_trait(edit frame, 2, top, :hat(looks.hat), background)
  draw_trait(edit frame, 2, top + 1, :mask(looks.mask), background)
  draw_trait(edit frame, 2, top + 2, :role(looks.role), background)

  if is_friend {
    for row in [0, height - 1] {
      for column in [0, width - 1] {
        frame.put(column, row, "♥", Style { ..palette.accent, background })
      }
    }
  }

  frame
}
