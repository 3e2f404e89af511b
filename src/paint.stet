import ./cart { Cart }

// The colors and the drawing helpers that every part of the screen uses.
import colors { ColorSupport }
import extra/tui { Color, Frame, Style }

// The picture's size. It's centered in a larger terminal.
pub const columns = 80
pub const rows = 24

// These are middle tones, which can be read on a dark or a light background.
pub const good: Color = :numbered(71)
pub const bad: Color = :numbered(167)
pub const accent: Color = :numbered(208)
pub const stone: Color = :numbered(240)

// Orange, cyan, violet and blue. In 16 colors they're yellow, cyan, magenta and cyan again, so
// neighbors still differ. A deeper blue would be too dark there for the numbers that are on it.
const cart_colors: [Color; 4] = [accent, :numbered(38), :numbered(170), :numbered(33)]

pub const plain = Style {}
pub const strong = Style { bold: true }
pub const reversed = Style { bold: true, reverse: true }
pub const faint = Style { color: :numbered(244) }

// A cart shares its color with the sums that are meant for it.
pub fn color_of(cart: Cart) -> Color { color_of_serial(cart.serial) }

pub fn color_of_serial(serial: Size) -> Color { cart_colors[serial % cart_colors.size] }

pub fn ink(color: Color) -> Style { Style { color, bold: true } }

pub fn on(background: Color) -> Style { Style { color: :numbered(16), background, bold: true } }

// Picks one thing out from its neighbors. Without color, a background wouldn't show.
pub fn highlight(color: Color, palette: ColorSupport) -> Style {
  if palette is :no_color { reversed } else { on(color) }
}

pub fn centered(edit frame: Frame, middle: Int, row: Int, text: Str, style: Style) {
  frame.put(middle - text.char_count() / 2, row, text, style)
}
