// Lengths as people type and read them.
import ./geometry { Distance, Length, max_length }

// A tick is a centimeter, or half an inch.
pub table Unit | symbol: Str | ticks: Int | large_symbol: Str | large_ticks: Int | example: Str {
  centimeters  | "cm"        | 1          | "m"               | 100              | "210 or 2.1m"
  inches       | "in"        | 2          | "ft"              | 24               | `80.5 or 6'8"`
}

// Something that was typed can't be used. The message is a sentence for the person who typed it.
pub data BadInput { message: Text }

// Returns the number alone, as it would be typed.
pub fn Unit.number(self, ticks: Int) -> Text { "{F64(ticks) / F64(@ticks)}" }

pub fn Unit.show(self, ticks: Size) -> Text { "{@number(ticks)} {@symbol}" }

// How many ticks a piece slides at one press of a key: 10 cm, or 4 in.
pub fn Unit.stride(self) -> Size {
  match self {
    :centimeters => 10
    :inches => 8
  }
}

// Splits a length into its meters or feet, if it has any, and its centimeters or inches.
fn Unit.parts(self, text: Str) -> (Text?, Text) {
  plain = text.lower_ascii().replace("'", "ft").replace(`"`, "in")
  (first, rest) = plain.trim().trim_suffix(@symbol).cut_text(@large_symbol)
  small = rest else return (none, first)
  (first, if small.is_blank() { "0" } else { small })
}

fn thousandths(text: Str) -> i128? {
  (whole, after_point) = text.trim().cut('.')
  places = after_point else ""
  if places.size > 3 { return none }
  i128(try "{whole}{places}".parse_digits(10)) * Int(10).pow(3 - places.size)
}

// A length that falls between two ticks is refused, since rounding it could make a piece seem to
// fit.
pub fn Unit.read_distance(self, text: Str) -> Distance {
  (large_text, small_text) = @parts(text)
  (some(large), some(small)) = (thousandths(large_text else "0"), thousandths(small_text))
    else fail BadInput { message: "Give a length such as {@example}." }

  total = large * @large_ticks + small * @ticks
  if total % 1000 != 0 {
    fail BadInput { message: "Round it to the nearest {@show(1)}." }
  }

  Distance.of(total / 1000) else fail BadInput { message: "It can't be over {@show(max_length)}." }
}

pub fn Unit.read_length(self, text: Str) -> Length {
  Length.of(@read_distance(text)) else fail BadInput { message: "It can't be 0." }
}

// A width with no unit takes the length's meters or feet, as in a listing's "4 x 3m".
pub fn Unit.read_width_and_length(self, width: Str, length: Str) -> (Length, Length) {
  takes_unit = thousandths(width) is not none and @parts(length).0 is not none
  (@read_length("{width}{if takes_unit { @large_symbol } else { "" }}"), @read_length(length))
}
