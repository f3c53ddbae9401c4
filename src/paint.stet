// The styles and small helpers that the pages share.
import extra/tui { Style }

pub const title = Style { color: :green, bold: true }
pub const accent = Style { color: :cyan, bold: true }
pub const heading = Style { bold: true }
pub const warning = Style { color: :yellow, bold: true }
pub const changed = Style { color: :magenta, bold: true, underline: true }
pub const muted = Style { dim: true }
pub const problem = Style { color: :red, bold: true }

pub fn widest(texts: [Text]) -> Size { texts.map(text => tui.display_width(text)).max() else 0 }

pub fn padded(text: Str, width: Size) -> Text {
  text + " ".repeat(max(width - tui.display_width(text), 0))
}

// A half rounds away from zero.
pub fn whole_minutes(seconds: Int) -> Int { (seconds + 30 * seconds.sign()) / 60 }

expect [29, 30, -29, -90].map(whole_minutes) == [0, 1, 0, -2]
