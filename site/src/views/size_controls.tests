import test_tabs { BrowserTab, css, open_tab }
import ../rules/breeding { Wishes }
import ../rules/samples
import ../rules/sizing { Sizing, lap_quilt }
import ./reading

with test_tabs

test "no offspring is drawn with a piece under the smallest size" {
  tab = open_tab("/")
  tab.type("Smallest piece you'll sew", "5 in")
  expect tab.count(css(".litter li")) == 6
  expect tab.has_text(css(".discarded"), "with a piece under 5 in")

  // The drawing's longer side stands for 66 inches at most.
  for number in 1..=6 {
    drawn = reading.patches(tab, ".litter li:nth-child({number})")
    expect drawn.all(it => it.width * 66.0 / reading.quilt_span >= 5.0)
  }
}

test "centimeters are used everywhere, and are kept after a reload" {
  tab = open_tab("/")
  tab.type("Units", "Centimeters")
  expect tab.value("Longest side, at most") == "1700" and tab.value("Seam allowance") == "6"
  tab.reload()
  expect tab.texts(css(".stage .size")) == ["168.3 × 163.2 cm"]
  expect tab.texts(css(".litter .size")).count(it => it.ends_with(" cm")) == 6
}

test "nothing is discarded when a few squares fill a large quilt" {
  tab = open_tab("/")
  tab.click("Fewer")
  tab.type("Longest side, at most", "108 in")
  tab.type("Smallest piece you'll sew", "½ in")
  expect tab.texts(css(".discarded")) == ["No layout had to be discarded."]
}

test "the page says how many layouts the litter discarded" {
  tab = open_tab("/")
  inches = each(1, 3)
  tab.type("Smallest piece you'll sew", "{inches} in")
  chosen = Sizing { ..lap_quilt, smallest: inches * 8 }
  count = breeding.breed(samples.nine_squares(), chosen, Wishes {}, 1).discarded
  expect tab.texts(css(".discarded"))
    == ["Discarded {count} layouts with a piece under {inches} in, or too fine for the ruler."]
}

// The measures in marks, and then the ruler.
fn chosen_sizes(tab: BrowserTab) -> List<Text> {
  labels = [
    "Longest side, at most",
    "Smallest piece you'll sew",
    "Seam allowance",
    "Fabric width",
    "Units",
  ]
  labels.map(label => tab.value(label))
}

test "saved sizes that can't be read give way to a lap quilt's" {
  set_time_limit(120s)
  tab = open_tab("/")
  tab.type("Units", "Centimeters")
  (part, replacement) = each(
    (`"longest":1700`, `"longest":0`),
    (`"longest":1700`, `"longest":2751`),
    (`"smallest":25`, `"smallest":0`),
    (`"allowance":6`, `"allowance":-6`),
    (`"allowance":6`, `"allowance":6.5`),
    (`"fabric_width":1020`, `"fabric_width":0`),
    (`"border_slot":1`, `"border_slot":6`),
    (`"border_slot":1`, `"border_slot":1,"inner_slot":6`),
    (`centimeters`, `cubits`),
    (`}`, ""),
  )
  _ = reading.damage(tab, "sizing", part, replacement)
  expect chosen_sizes(tab) == ["528", "8", "2", "320", "inches"]
  expect tab.texts(css(".stage .size")) == ["66 × 64 in"] and tab.count(css(".litter li")) == 6
  tab.type("Seam allowance", "½ in")
  tab.reload()
  expect chosen_sizes(tab) == ["528", "8", "4", "320", "inches"]
}

test "saved sizes that aren't on offer become the nearest that are, in the pattern too" {
  tab = open_tab("/")
  tab.type("Units", "Centimeters")
  _ = reading.damage(tab, "sizing", "centimeters", "inches")
  expect chosen_sizes(tab) == ["864", "24", "5", "864", "inches"]
  tab.click("Pattern")
  expect tab.texts(css(".pattern .size")) == ["107¼ × 104 in"]
  expect tab.has_text(css(".corner"), "a seam allowance of ⅝ in on")
}

test "five widths of fabric are offered, and the choice is converted, shared and kept" {
  (tab, other) = (open_tab("/"), open_tab("/"))
  for (inches, metric) in [(40, 102), (42, 107), (54, 137), (60, 152), (108, 274)] {
    tab.type("Units", "Centimeters")
    tab.type("Fabric width", "{metric} cm")
    tab.type("Units", "Inches")
    expect other.value("Fabric width") == "{inches * 8}"
  }

  tab.reload()
  expect tab.value("Fabric width") == "864"
}

fn open_older_save(saved: Str) -> BrowserTab {
  tab = open_tab("/")
  tab.store(:local, "sizing", saved)
  tab.reload()
  tab
}

const older_inches = `{"ruler":"inches","longest":640,"smallest":6,"allowance":3}`
const older_centimeters = `{"ruler":"centimeters","longest":1500,"smallest":30,"allowance":7}`

test "sizes from before there was a fabric width open as they were, with the usual fabric" {
  expect chosen_sizes(open_older_save(older_inches)) == ["640", "6", "3", "320", "inches"]

  tab = open_older_save(older_centimeters)
  expect chosen_sizes(tab) == ["1500", "30", "7", "1020", "centimeters"]
  tab.type("Fabric width", "137 cm")
  tab.reload()
  expect chosen_sizes(tab) == ["1500", "30", "7", "1370", "centimeters"]
}

fn exact_sizes(tab: BrowserTab) -> List<Text> {
  ["Width", "Length", "Border fabric"].map(label => tab.value(label))
}

test "the switch starts off, and swaps the longest side for a bed's size and the second fabric" {
  set_time_limit(120s)
  (saved, shown) =
    each(("", "560 720 1"), (older_inches, "560 720 1"), (older_centimeters, "1800 2300 1"))
  tab = if saved.is_empty() { open_tab("/") } else { open_older_save(saved) }
  before = chosen_sizes(tab)
  expect not tab.is_checked("Exact size")
  expect not ["Width", "Length", "Border fabric"].any(label => tab.is_visible(label))
  tab.click("Exact size")
  expect exact_sizes(tab).join(" ") == shown and not tab.is_visible("Longest side, at most")
  tab.click("Exact size")
  expect chosen_sizes(tab) == before and tab.count(css(".part")) == 0
}

test "an exact size that two tabs both work on is shared, converted and kept" {
  set_time_limit(120s)
  (tab, other) = (open_tab("/"), open_tab("/"))
  tab.click("Exact size")
  other.type("Width", "60 in")
  tab.type("Length", "80 in")
  other.type("Border fabric", "Spruce #5")
  tab.type("Units", "Centimeters")
  other.reload()
  expect exact_sizes(other) == ["1500", "2050", "4"]
  expect Set.of(reading.last_rects(other, ".stage .picture", "part").map(it => it.fill)).keys()
    == ["url(#fabric-4)"]
}

test "the inner border starts at None, for the oldest saves too, and is only offered with the switch" {
  tab = if each(false, true) { open_older_save(older_centimeters) } else { open_tab("/") }
  expect not tab.is_visible("Inner border")
  tab.click("Exact size")
  expect tab.is_visible("Inner border") and tab.value("Inner border") == ""
}

test "an inner border that two tabs both work on is shared and kept, and can be taken off again" {
  set_time_limit(120s)
  (tab, other) = (open_tab("/"), open_tab("/"))
  tab.click("Exact size")
  other.type("Inner border", "Madder #1")
  tab.type("Border fabric", "Spruce #5")
  tab.type("Units", "Centimeters")
  other.reload()
  expect other.value("Inner border") == "0" and part_fills(tab) == "url(#fabric-0) url(#fabric-4)"
  tab.type("Inner border", "None")
  tab.reload()
  expect tab.value("Inner border") == "" and part_fills(other) == "url(#fabric-4)"
}

fn part_fills(tab: BrowserTab) -> Text {
  Set.of(reading.last_rects(tab, ".stage .picture", "part").map(it => it.fill)).keys().join(" ")
}

test "an exact size from before there was an inner border opens as it was, with none" {
  tab = open_older_save(
    `{"stet_version":2,"ruler":"inches","is_exact":true,"longest":528,"width":720,"length":800,"border_slot":1,"smallest":8,"allowance":2,"fabric_width":320}`
  )
  tab.click("Pattern")
  expect exact_sizes(tab) == ["720", "800", "1"] and tab.value("Inner border") == ""
  expect tab.texts(css(".bolts small")) == ["41⅜ in for squares, and 130¾ in for borders."]
  expect tab.texts(css(".bolts p")).has("Midnight #2 4⅞ yd")
  expect tab.texts(css(".bolts p")).has("Linen #4 ⅝ yd")
}
