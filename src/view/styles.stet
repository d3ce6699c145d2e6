// The screen's colors. Each only stresses something that the words say too.
import extra/tui { Style }

pub const strong = Style { bold: true }
pub const faint = Style { dim: true }
pub const key = Style { color: :cyan, bold: true }
pub const good = Style { color: :green }
pub const unsure = Style { color: :yellow }
pub const bad = Style { color: :red }
