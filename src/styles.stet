// The styles of text that the screens share.
import extra/tui { Style }

pub const plain = Style {}
pub const strong = Style { bold: true }
pub const muted = Style { dim: true }
pub const good = Style { color: :green }
pub const risky = Style { color: :yellow }
pub const bad = Style { color: :red }
