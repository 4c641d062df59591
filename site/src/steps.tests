// Steps and questions that the page tests share.
import test_tabs { BrowserTab, css }

pub fn enter(tab: BrowserTab, field: Str, text: Str) {
  tab.type(field, text)
  tab.press("enter")
}

// The prices in the list of sets, which tell the sample's sets apart.
pub fn listed_prices(tab: BrowserTab) -> List<Text> { tab.texts(css(".offers td > b")) }
