import test_tabs { BrowserTab, css, open_tab }
import ./reading { Drawn, patches }

with test_tabs

fn shelved(tab: BrowserTab) -> List<List<Drawn>> {
  List.filled_by(tab.count(css(".shelf li")), at => patches(tab, ".shelf li:nth-child({at + 1})"))
}

test "a favorite outlasts its litter and a reload, and can be opened" {
  tab = open_tab("/")
  expect tab.has_text(css(".shelf"), "Press the heart")
  (parent, child) = (patches(tab, ".stage"), patches(tab, ".litter li:nth-child(5)"))
  captions = tab.texts(css(".stage .caption, .litter li:nth-child(5) .caption"))
  tab.click("Keep offspring 5")
  tab.click("Keep this quilt")
  tab.click("Six more")
  tab.reload()
  expect shelved(tab) == [child, parent]
  expect tab.texts(css(".shelf .caption")) == captions.reversed()
  tab.click("Open favorite 1")
  expect patches(tab, ".stage") == child
  expect tab.attribute("Keep this quilt", "aria-pressed") == "true"
}

test "a double click removes one favorite, and it can be put back" {
  tab = open_tab("/")
  tab.click("Keep offspring 1")
  tab.click("Keep offspring 2")
  kept = shelved(tab)
  tab.double_click("Keep favorite 1")
  expect shelved(tab) == [kept[1]]
  tab.click("Put it back")
  expect shelved(tab) == [kept[1], kept[0]]
}

test "putting back a favorite that's already back doesn't keep it twice" {
  tab = open_tab("/")
  for _ in 0..3 { tab.click("Keep this quilt") }
  tab.click("Put it back")
  expect shelved(tab).size == 1
}

test "two tabs add to the same shelf" {
  (tab, other) = (open_tab("/"), open_tab("/"))
  tab.click("Keep offspring 1")
  other.click("Keep offspring 2")
  expect shelved(tab).size == 2 and shelved(tab) == shelved(other)
}

// Keeps the first quilt between two of its offspring.
fn keep_three() -> BrowserTab {
  tab = open_tab("/")
  for name in ["offspring 2", "this quilt", "offspring 4"] { tab.click("Keep {name}") }
  tab
}

test "a damaged favorite doesn't take the others with it" {
  set_time_limit(120s)
  tab = keep_three()
  kept = shelved(tab)
  damaged = reading.damage(
    tab,
    "favorites",
    `"slots":[0,1,2,5,2,1,3,0,4]`,
    each(`"slots":[6,1,2,5,2,1,3,0,4]`, `"slots":[0,1,2]`, `"slots":"red"`, `"stols":[]`),
  )
  expect shelved(tab) == [kept[0], kept[2]] and tab.stored(:local, "favorites") == damaged
  tab.click("Keep this quilt")
  tab.reload()
  expect shelved(tab) == [kept[0], kept[2], kept[1]]
}

test "a favorite that was saved with a wire backward can still be removed" {
  tab = keep_three()
  kept = shelved(tab)
  _ = reading.damage(
    tab,
    "favorites",
    `"id":1,"top":0,"bottom":2,"left":0,"right":2`,
    `"id":1,"top":2,"bottom":0,"left":2,"right":0`,
  )
  expect shelved(tab)[1] == kept[1]
  tab.click("Keep favorite 2")
  expect shelved(tab).size == 2 and not shelved(tab).has(kept[1])
}

test "a shelf that can't be read at all starts again, and its text is set aside" {
  tab = open_tab("/")
  damaged = each(`[{"network":{"batt`, `{"favorites":[]}`)
  tab.store(:local, "favorites", damaged)
  tab.reload()
  expect shelved(tab).is_empty()
  tab.click("Keep this quilt")
  expect shelved(tab) == [patches(tab, ".stage")]
  expect tab.stored(:local, "favorites.unread") == damaged
}
