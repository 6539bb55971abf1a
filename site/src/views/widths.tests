// Tries the page at many widths, for the page tests to share.
import test_tabs { BrowserTab, css }
import ./visits { put_on_paper }

// The page, the box that clips a printout, and each box that holds words. A data table scrolls in
// its region.
const wordy = "html, .workroom, .pattern :is([role=region], td, p, li, small, dd, figcaption), .too-fine, .too-fine > *"

pub fn expect_nothing_cut_off(tab: BrowserTab) {
  // Phones both ways up, and each side of each width at which the layout changes.
  for width in [320, 360, 390, 480, 667, 767, 768, 844, 895, 896, 1024, 1199, 1200, 1440] {
    tab.resize(width, 740)
    expect (width, tab.overflows_horizontally(css(wordy))) == (width, false)
  }

  put_on_paper(tab)
  expect not tab.overflows_horizontally(css(wordy))
}
