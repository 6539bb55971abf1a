import test_tabs { BrowserTab, css, open_tab }
import ./reading { Drawn, patches }

with test_tabs

fn shelved(tab: BrowserTab) -> List<List<Drawn>> {
  List.filled_by(tab.count(css(".shelf li")), at => patches(tab, ".shelf li:nth-child({at + 1})"))
}

test "a favorite outlasts its litter and a reload, and can be opened" {
  tab = open_tab("/")
  expect tab.has_text(css(".shelf"), "Press the heart")
  (parent, child) = (patches(tab, ".stage"), patches(tab, ".litter li:nth-child(5)"))
  captions = tab.texts(css(".stage .caption, .litter li:nth-child(5) .caption"))
  tab.click("Keep offspring 5")
  tab.click("Keep this quilt")
  tab.click("Six more")
  tab.reload()
  expect shelved(tab) == [child, parent]
  expect tab.texts(css(".shelf .caption")) == captions.reversed()
  tab.click("Open favorite 1")
  expect patches(tab, ".stage") == child
  expect tab.attribute("Keep this quilt", "aria-pressed") == "true"
}

test "a double click removes one favorite, and it can be put back" {
  tab = open_tab("/")
  tab.click("Keep offspring 1")
  tab.click("Keep offspring 2")
  kept = shelved(tab)
  tab.double_click("Keep favorite 1")
  expect shelved(tab) == [kept[1]]
  tab.click("Put it back")
  expect shelved(tab) == [kept[1], kept[0]]
}

test "putting back a favorite that's already back doesn't keep it twice" {
  tab = open_tab("/")
  for _ in 0..3 { tab.click("Keep this quilt") }
  tab.click("Put it back")
  expect shelved(tab).size == 1
}

test "two tabs add to the same shelf" {
  (tab, other) = (open_tab("/"), open_tab("/"))
  tab.click("Keep offspring 1")
  other.click("Keep offspring 2")
  expect shelved(tab).size == 2 and shelved(tab) == shelved(other)
}
