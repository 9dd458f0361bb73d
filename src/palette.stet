// The game paints its own night sky, so it looks the same on a light terminal. Red, blue, green and
// gold are kept for the masks, so that a color word can't seem to mean anything else. That has to
// hold when a terminal rounds these to 16 colors too, which rules out pink, tan and violet.
import extra/tui { Color, Style }

pub const night = Color.numbered(233)
pub const ink = Color.numbered(253)
pub const silver = Color.numbered(250)
pub const faint = Color.numbered(245)
pub const rose = Color.numbered(219)
pub const lilac = Color.numbered(177)
pub const ice = Color.numbered(159)

pub const plain = Style { color: ink, background: night }
pub const muted = Style { color: faint, background: night }
pub const strong = Style { color: :numbered(231), background: night, bold: true }
pub const accent = Style { color: rose, background: night, bold: true }
