// Measurements in words. Each is shown to a tenth, and is rounded toward the unsafe side, so that a
// figure never looks better than it is.
import ./geometry { Length }

fn tenths_down(length: Length) -> Int {
  claim result * 10 <= length < result * 10 + 10

  length.floor_div(10)
}

fn tenths_up(length: Length) -> Int {
  claim result * 10 - 10 < length <= result * 10

  length.ceil_div(10)
}

fn decimal(tenths: Int) -> Text {
  sign = if tenths < 0 { "−" } else { "" }
  "{sign}{tenths.abs() / 10}.{tenths.abs() % 10}"
}

pub fn clearance(length: Length) -> Text { "{decimal(tenths_down(length))} mm" }

pub fn projection(length: Length) -> Text {
  tenths = tenths_up(length)
  if tenths == 0 { return "flush" }
  side = if tenths > 0 { "outside" } else { "inside" }
  "{decimal(tenths.abs())} mm {side}"
}

pub fn diameter(length: Length) -> Text { "{decimal(tenths_up(length))} mm" }

pub fn percent_change(tenths: Int) -> Text {
  sign = if tenths > 0 { "+" } else { "" }
  "{sign}{decimal(tenths)}%"
}

pub fn kilograms(load: Int) -> Text { "{load.with_commas()} kg" }

pub fn yen(price: Int) -> Text { "¥{price.with_commas()}" }

// The words of a text, with each number joined to the unit that follows it.
pub fn unbroken_phrases(text: Str) -> List<Text> {
  var phrases = List<Text>()
  for word in text.words() {
    if edit phrases.last() is some(last) and last[last.size - 1].is_digit() {
      last.add(" {word}")
    } else {
      phrases.push(word)
    }
  }

  phrases
}
