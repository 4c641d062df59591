// Steps and questions that the page tests share.
import test_tabs { BrowserTab, css }

pub fn enter(tab: BrowserTab, field: Str, text: Str) {
  tab.type(field, text)
  tab.press("enter")
}

// The prices in the list of sets, which tell the sample's sets apart.
pub fn listed_prices(tab: BrowserTab) -> List<Text> { tab.texts(css(".offers td > b")) }

pub fn number_in(tab: BrowserTab, selector: Str, attribute: Str) -> F64 {
  text = tab.attribute(css(selector), attribute) else panic("{selector} has no {attribute}")
  text.to_float() else panic("{text} isn't a number")
}

// How far inboard, outboard and up a drawn path reaches, in millimeters.
pub fn extent_of(tab: BrowserTab, selector: Str) -> (F64, F64, F64) {
  path = tab.attribute(css(selector), "d") else panic("{selector} isn't a path")
  var inboard = 1000.0, outboard = -1000.0, top = 0.0
  for word in path.words() {
    (x_text, some(y_text)) = word.cut(',') else continue
    (some(x), some(y)) = (x_text.to_float(), y_text.to_float()) else panic("{word} isn't a point")
    (inboard, outboard, top) = (min(inboard, x), max(outboard, x), max(top, -y))
  }

  (inboard, outboard, top)
}
