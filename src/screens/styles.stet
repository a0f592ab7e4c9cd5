// What looks the same on every screen.
import extra/tui { Style }

pub const notice_style = Style { color: :yellow, bold: true }
