// The looks that the screens share.
import extra/tui { Color, Style }
import ../places { Department }

pub const plain = Style {}
pub const strong = Style { bold: true }
pub const faint = Style { dim: true }
pub const remark = Style { color: :yellow, italic: true }
pub const route = Style { color: :cyan }
pub const success = Style { color: :green, bold: true }

table color(department: Department) -> Color {
  :delight       => :magenta
  :sales         => :yellow
  :security      => :red
  :international => :cyan
  :legacy        => :green
  :legal         => :blue
}

pub fn of_department(department: Department) -> Style {
  Style { color: color(department), bold: true }
}
