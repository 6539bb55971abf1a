import random
import test_tabs { BrowserTab, css, open_tab, wait }
import ./reading

with test_tabs

fn open_fabrics() -> BrowserTab {
  tab = open_tab("/")
  tab.click("Fabrics")
  tab
}

// Each square's slot as a digit, for the sides 18, 15, 7, 8, 14, 4, 10, 1 and 9.
fn slots(tab: BrowserTab) -> Text {
  fills = reading.patches(tab, ".stage").map(it => it.fill).join("")
  fills.replace("url(#fabric-", "").replace(")", "")
}

test "a square is painted on the quilt or by its button, and the paint is saved" {
  tab = open_fabrics()
  expect slots(tab) == "012521304"
  tab.click("Paint with fabric 5")
  tab.click(css(".target:nth-child(3)"))
  tab.click("Square 9, of side 1, in Madder #1")
  expect slots(tab) == "014521344"
  tab.reload()
  expect slots(tab) == "014521344"
}

test "painting a square twice takes one Undo" {
  tab = open_fabrics()
  for _ in 0..2 { tab.click(css(".target:nth-child(2)")) }
  tab.click("Undo")
  expect slots(tab) == "012521304" and tab.is_disabled("Undo")
}

test "a shuffle changes the fabrics, but not the offspring's layouts" {
  tab = open_tab("/")
  litter = tab.texts(css(".litter .caption"))
  tab.click("Fabrics")
  tab.click("Shuffle")
  expect slots(tab) != "012521304"
  tab.click("Breed")
  expect tab.texts(css(".litter .caption")) == litter
}

test "a fabric's color and print are drawn, and its name is kept" {
  tab = open_fabrics()
  tab.type("Name of fabric 2", "Dad's shirt")
  tab.type("Color of fabric 2", "#123456")
  tab.type("Print of fabric 2", "Dots")
  tab.reload()
  tab.click("Fabrics")
  expect tab.value("Name of fabric 2") == "Dad's shirt"
  expect tab.attribute(css("#fabric-1 rect"), "fill") == "#123456ff"
  expect tab.attribute(css("#fabric-1 path"), "d") == "M10 10h0M30 30h0"
}

test "fabrics of your own can be brought back after a collection replaces them" {
  tab = open_fabrics()
  tab.click("Amish")
  expect tab.value("Name of fabric 1") == "Plum" and not tab.is_visible("Bring them back")
  tab.type("Name of fabric 1", "Curtain")
  tab.click("Indigo")
  expect tab.value("Name of fabric 1") == "Deep vat"
  tab.click("Bring them back")
  expect tab.value("Name of fabric 1") == "Curtain"
}

test "your own fabrics can be brought back after a long look at the collections" {
  tab = open_fabrics()
  tab.type("Name of fabric 1", "Curtain")
  for name in ["Indigo", "Amish", "Orchard"] {
    tab.click(name)
    wait(5s)
  }

  tab.click("Bring them back")
  expect tab.value("Name of fabric 1") == "Curtain"
}

test "bringing fabrics back doesn't lose those that were named since" {
  tab = open_fabrics()
  tab.type("Name of fabric 1", "Curtain")
  tab.click("Indigo")
  tab.type("Name of fabric 1", "Apron")
  for name in ["Curtain", "Apron"] {
    tab.click("Bring them back")
    expect tab.value("Name of fabric 1") == name
  }
}

test "the browser asks before leaving, just while there are fabrics to bring back" {
  tab = open_fabrics()
  tab.type("Name of fabric 1", "Curtain")
  tab.click("Indigo")
  answer = each("Amish", "Bring them back", "Dismiss")
  tab.click(answer)
  tab.reload()
  expect tab.browser_messages().has("Leave site?") == (answer == "Amish")
}

fn names(tab: BrowserTab) -> Text {
  List.filled_by(6, at => tab.value("Name of fabric {at + 1}")).join(", ")
}

// Answers the oldest offer, if there is one.
fn bring_back(tab: BrowserTab) {
  offer = css(".toast:last-child button", text: "Bring them back")
  if tab.is_visible(offer) { tab.click(offer) }
}

test "whatever two tabs do, every set of fabrics that was named can be had again" {
  set_time_limit(120s)
  var rng = random.new(each(0..4)), made = List<Text>()
  tabs = [open_fabrics(), open_fabrics()]
  for step in 0..20 {
    tab = tabs[rng.below(2)]
    match rng.below(6) {
      0 | 1 => {
        edited = names(tab)
        made.retain(it => it != edited)
        tab.type("Name of fabric {rng.between(1, 6)}", "Scrap {step}")
        made.push(names(tab))
      }
      2 | 3 => tab.click(Collection.all[rng.below(4)].label)
      4 => bring_back(tab)
      else => wait(1m)
    }
  }

  for tab in tabs {
    for _ in 0..=tab.count(css(".toast")) {
      shown = names(tab)
      made.retain(it => it != shown)
      bring_back(tab)
    }
  }

  expect made == []
}

test "the offspring of a quilt in one fabric are in that fabric too" {
  tab = open_fabrics()
  tab.click("Paint with fabric 4")
  for number in 1..=9 { tab.click(css(".target:nth-child({number})")) }
  tab.click("Breed")
  fills = reading.patches(tab, ".litter li:nth-child(6)").map(it => it.fill)
  expect Set.of(fills).keys() == ["url(#fabric-3)"]
}

test "just the saved fabrics that can't be read start again, and the paint stays" {
  set_time_limit(120s)
  tab = open_fabrics()
  tab.click("Amish")
  tab.click(css(".target:nth-child(3)"))
  (part, replacement, reset) = each(
    (`#5d2a5c`, `url(#puff)`, "1"),
    (`"print":"solid"}]`, `"print":"paisley"}]`, "6"),
    (`,{"name":"Moss","color":"#8a9a3c","print":"solid"}`, "", "6"),
    (`]`, `,{"name":"Seventh","color":"#000000","print":"solid"}]`, ""),
    (`"Plum"`, `null`, "1"),
    (`]`, "", "123456"),
  )
  var left = List.filled_by(6, at => {
    collection: Collection = if reset.contains("{at + 1}") { :hearth } else { :amish }
    collection.fabrics()[at].name
  })

  _ = reading.damage(tab, "fabrics", part, replacement)
  tab.click("Fabrics")
  expect names(tab) == left.join(", ") and slots(tab) == "010521304"
  expect tab.attribute("Hearth", "aria-pressed") == "{reset.size == 6}"
  tab.type("Name of fabric 6", "Apron")
  tab.reload()
  tab.click("Fabrics")
  left[5] = "Apron"
  expect names(tab) == left.join(", ")
}

test "a damaged fabric doesn't take the other five with it" {
  tab = open_fabrics()
  tab.click("Amish")
  _ = reading.damage(tab, "fabrics", "#12707a", "#12707")
  tab.click("Fabrics")
  expect names(tab) == "Plum, Midnight, Cranberry, Coal, Cornflower, Moss"
}

test "two tabs can each change a fabric, without losing the other's" {
  (tab, other) = (open_fabrics(), open_fabrics())
  tab.type("Name of fabric 1", "Apron")
  other.type("Name of fabric 2", "Curtain")
  other.type("Print of fabric 1", "Dots")
  expect tab.value("Name of fabric 2") == "Curtain" and tab.value("Print of fabric 1") == "dots"
  expect other.value("Name of fabric 1") == "Apron"
}

test "Undo takes back a shuffle, and a favorite keeps the paint that it had" {
  tab = open_fabrics()
  tab.click("Shuffle")
  shuffled = slots(tab)
  tab.click("Keep this quilt")
  tab.click("Undo")
  expect slots(tab) == "012521304" and shuffled != "012521304"
  tab.reload()
  expect tab.is_disabled("Redo")
  tab.click("Open favorite 1")
  expect slots(tab) == shuffled
}
