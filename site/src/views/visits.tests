// Opens the page and sets it up, for the page tests to share.
import json
import test_tabs { BrowserTab, open_tab }
import ../rules/design { Design, first_quilt }
import ../rules/quilt { Quilt }
import ../rules/sizing { Sizing }

// A4 is 210 mm wide and has two margins of 12 mm, which leaves this many pixels at 96 to an inch.
pub const paper_width = 703

// The Pattern tab on a first visit.
pub fn open_pattern() -> BrowserTab {
  tab = open_tab("/")
  tab.click("Pattern")
  tab
}

// The same, once an exact size has been chosen with the controls.
pub fn open_exact(width: Str, length: Str, ruler: Str = "Inches") -> BrowserTab {
  tab = open_pattern()
  tab.type("Units", ruler)
  tab.click("Exact size")
  choose_size(tab, width, length)
  tab
}

pub fn choose_size(tab: BrowserTab, width: Str, length: Str) {
  tab.type("Width", width)
  tab.type("Length", length)
}

// The Pattern tab, with this quilt and this sizing saved.
pub fn pattern_of(shown: Quilt, sizing: Sizing) -> BrowserTab {
  tab = open_tab("/")
  tab.store(:local, "sizing", json.encode(sizing))
  take_up(tab, shown)
  tab.click("Pattern")
  tab
}

pub fn first_pattern(sizing: Sizing) -> BrowserTab { pattern_of(first_quilt, sizing) }

pub fn take_up(tab: BrowserTab, shown: Quilt) {
  tab.store(:local, "bench", `{"seed":1,"design":` + json.encode(Design(shown)) + `}`)
}

// Lays the page out as it's printed on A4.
pub fn put_on_paper(tab: BrowserTab) {
  tab.resize(paper_width, 1000)
  tab.set_printing(true)
}
