// Reads back what several scenes look for on a screen.
import test_tabs { BrowserTab, css, open_tab }

// ## What staff see

// The rows of the list in a warning, or in the preview of an amendment or an early finish.
pub fn listed_streets(tab: BrowserTab) -> List<Text> { rows(tab, "dialog .affected-streets") }

// The rows that put an amendment beside the published plan.
pub fn plan_changes(tab: BrowserTab, within: Str) -> List<Text> {
  rows(tab, "{within} .plan-changes")
}

// Both tables have three columns.
fn rows(tab: BrowserTab, selector: Str) -> List<Text> {
  tab.texts(css("{selector} tbody td")).chunks(3).map(cells => cells.join(" | "))
}

// ## What a visitor sees

// The dry periods on a street's page, each followed by the jobs that it names.
pub fn page_of(street: Int) -> List<Text> {
  public_texts("/streets/{street}", "article h2, article li span")
}

pub fn called_off() -> List<Text> { public_texts("/", ".called-off span") }

fn public_texts(address: Str, selector: Str) -> List<Text> {
  tab = open_tab(address)
  texts = tab.texts(css(selector))
  tab.close()
  texts
}
