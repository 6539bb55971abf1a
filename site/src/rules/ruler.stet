// Every length is a whole number of a ruler's smallest marks, which are eighths of an inch or
// millimeters. So no piece is ever rounded, and the cut pieces fit as exactly as the drawn ones.
import json { Json }

pub table Ruler | label: Str    | symbol: Str | microns_per_mark: Int {
  inches        | "Inches"      | "in"        | 3175
  centimeters   | "Centimeters" | "cm"        | 1000
}

pub Ruler is Json

// A length with its symbol, such as "2½ in".
pub fn Ruler.length(self, marks: Int) -> Text { "{@number(marks)} {@symbol}" }

// Such as "1½ × 30½ in".
pub fn Ruler.dimensions(self, first: Int, second: Int) -> Text {
  "{@number(first)} × {@length(second)}"
}

pub fn Ruler.number(self, marks: Int) -> Text {
  match self {
    :inches => eighths(marks)
    :centimeters => tenths(marks)
  }
}

// A length of fabric, rounded up to what a shop will cut: an eighth of a yard or a tenth of a
// meter.
pub fn Ruler.to_buy(self, marks: Int) -> Text {
  match self {
    :inches => "{eighths(@shop_steps(marks))} yd"
    :centimeters => "{tenths(@shop_steps(marks))} m"
  }
}

// The fewest eighths of a yard, or tenths of a meter, that are at least this long.
fn Ruler.shop_steps(self, marks: Int) -> Int {
  spec step_microns = if self == :inches { 914_400 / 8 } else { 1_000_000 / 10 }
  claim (result - 1) * step_microns < marks * @microns_per_mark <= result * step_microns

  marks.ceil_div(if self == :inches { 36 } else { 100 })
}

fn eighths(count: Int) -> Text {
  part = ["", "⅛", "¼", "⅜", "½", "⅝", "¾", "⅞"][count % 8]
  if 0 < count < 8 { part } else { "{count / 8}{part}" }
}

fn tenths(count: Int) -> Text {
  if count % 10 == 0 { "{count / 10}" } else { "{count / 10}.{count % 10}" }
}
