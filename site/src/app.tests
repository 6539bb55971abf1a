import random
import test_tabs { BrowserTab, css, open_tab }
import ./views/reading
import ./views/visits

with test_tabs

test "the page opens on Moroń's rectangle" {
  tab = open_tab("/")
  expect tab.texts(css(".sides text")) == ["18", "15", "7", "8", "14", "4", "10", "1", "9"]
  expect tab.texts(css(".stage .caption > *")) == ["9 squares", "66 × 64 in", "All different"]
}

test "README.md's example gives the sizes that it states" {
  set_time_limit(120s)
  tab = open_tab("/")
  expect tab.texts(css(".stage .caption > *"))[..2] == ["9 squares", "66 × 64 in"]
  tab.click("Exact size")
  visits.choose_size(tab, "60 in", "80 in")
  tab.click("Choose offspring 2")
  tab.click("Fabrics")
  expect tab.value("Name of fabric 2") == "Midnight"
  tab.type("Name of fabric 2", "Denim")
  tab.click("Pattern")

  expect tab.texts(css(".pattern .caption > *")) == ["11 squares", "60 × 80 in"]
  expect tab.has_text(css(".unit"), "116 by 151 units, and each unit is ½ in.")
  expect tab.has_text(css(".scale-plan"), "Scale 1:13 ")
  expect tab.texts(css(".cutting-list tbody td"))[..4] == ["A", "Ochre #3", "33 in", "32½ in"]
  expect tab.texts(css(".border-list tbody td"))[..3] == ["L1, left", "Denim #2", "1½ × 38¼ in"]
  expect tab.texts(css(".bolts p")).has("Denim #2 1⅞ yd")
  expect tab.texts(css(".finishing dd"))[0] == "68 × 88 in"
  expect tab.has_text(css(".corner"), "allowance of ¼ in on") and tab.is_enabled("Print")
}

test "every step fits a phone" {
  set_time_limit(120s)
  tab = open_tab("/")
  tab.resize(360, 740)
  if each(false, true) { tab.click("Exact size") }
  tab.click("Keep offspring 3")
  for step in Room.all {
    tab.click(step.label)
    expect not tab.overflows_horizontally(css("html"))
  }
}

test "pressing things at random never breaks the page" {
  set_time_limit(480s)
  open_tab("/").run_random_steps(150)
}

// What a quilter has made, as the next visit shows it: each favorite, the quilt and each fabric.
fn handiwork(tab: BrowserTab) -> List<Text> {
  tab.reload()
  tab.click("Fabrics")
  shelved = List.filled_by(tab.count(css(".shelf li")), at => ".shelf li:nth-child({at + 1})")
  quilts = (shelved + [".stage"]).map(
    place => reading.patches(tab, place).map(it => "{it.width} {it.fill}").join(", ")
  )
  quilts + List.filled_by(6, at => tab.value("Name of fabric {at + 1}"))
}

test "a damaged field in any save costs at most the one thing that it's part of" {
  set_time_limit(240s)
  tab = open_tab("/")
  tab.type("Seam allowance", "½ in")
  presses = [
    "More", "Keep offspring 1", "Keep offspring 2", "Choose offspring 3", "Fabrics", "Amish",
  ]
  for button in presses { tab.click(button) }
  made = handiwork(tab)

  var rng = random.new(1)
  for (key, most) in [
    ("fabrics", 1), ("bench", 1), ("favorites", 1), ("sizing", 0), ("wishes", 0),
  ] {
    sound = tab.stored(:local, key) else panic("each of these has been saved")
    name_ends = List.filled_by(sound.size, at => at).filter(at => sound[at..].starts_with(`":`))
    for at in rng.sample(name_ends, 3) {
      tab.store(:local, key, "{sound[..at]}?{sound[at..]}")
      left = handiwork(tab)
      expect made.count(it => not left.has(it)) <= most
    }

    tab.store(:local, key, sound)
  }

  expect handiwork(tab) == made and made.size == 9
}
