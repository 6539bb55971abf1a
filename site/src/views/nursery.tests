import random
import test_tabs { BrowserTab, css, open_tab }
import ./reading { is_near, patches }
import ./visits { choose_size }

with test_tabs

fn child(number: Int) -> Text { ".litter li:nth-child({number})" }

fn captions(tab: BrowserTab) -> List<Text> { tab.texts(css(".stage .caption, .litter .caption")) }

fn is_centered(edges: [F64]) -> Bool {
  ordered = edges.sorted()
  is_near(ordered[0] + ordered[ordered.size - 1], reading.quilt_span)
}

test "each offspring is drawn as a filled rectangle, and its caption is true of the drawing" {
  tab = open_tab("/")
  expect 0 < tab.count(css(".litter .all-different")) < 6
  for generation in 1..=3 {
    for number in 1..=6 {
      drawn = patches(tab, child(number))
      expect reading.fill_a_rectangle(drawn)
      expect is_centered(drawn.flat_map(it => [it.left, it.left + it.width]))
      expect is_centered(drawn.flat_map(it => [it.top, it.top + it.height]))
      expect tab.texts(css("{child(number)} .count")) == ["{drawn.size} squares"]
      are_all_different = drawn.all(it => drawn.count(other => other.width == it.width) == 1)
      expect tab.is_visible(css("{child(number)} .all-different")) == are_all_different
    }

    tab.click("Choose offspring {generation}")
  }
}

test "the offspring that's picked becomes the quilt, even by a double click" {
  tab = open_tab("/")
  picked = patches(tab, child(4))
  if each(true, false) {
    tab.click("Choose offspring 4")
  } else {
    tab.double_click("Choose offspring 4")
  }

  expect patches(tab, ".stage") == picked
  expect tab.count(css(".litter li")) == 6
}

test "each square of a picked quilt is labeled with its side" {
  tab = open_tab("/")
  tab.click("Choose offspring 2")
  sides = tab.texts(css(".sides text")).map(it => it.to_float() else panic("it isn't a number"))
  drawn = patches(tab, ".stage")
  expect sides.size == drawn.size and sides.has(60.0)
  for at, patch in drawn {
    expect is_near(patch.width * sides[0], drawn[0].width * sides[at])
    expect reading.is_centered_on(tab, ".sides text:nth-of-type({at + 1})", patch)
  }
}

test "the page says how long a unit is, if the quilt can be sewn" {
  tab = open_tab("/")
  opening = "The numbers on your quilt are units."
  expect tab.texts(css(".unit")) == ["{opening} One unit is 2 in, so the 18 finishes at 36 in."]
  tab.type("Units", "Centimeters")
  expect tab.texts(css(".unit")) == ["{opening} One unit is 5.1 cm, so the 18 finishes at 91.8 cm."]
  tab.type("Longest side, at most", "40 cm")
  expect tab.texts(css(".unit")) == ["{opening}"]
}

test "Six more changes the offspring and keeps the quilt" {
  tab = open_tab("/")
  (parent, before) = (patches(tab, ".stage"), captions(tab))
  tab.click("Six more")
  expect patches(tab, ".stage") == parent and captions(tab) != before
  tab.click("Undo")
  expect captions(tab) == before
}

test "Undo, Redo and a reload each bring back a quilt with the same six offspring" {
  tab = open_tab("/")
  first = captions(tab)
  expect tab.is_disabled("Undo") and tab.is_disabled("Redo")
  tab.click("Choose offspring 2")
  second = captions(tab)
  tab.click("Undo")
  expect captions(tab) == first and first != second
  tab.click("Redo")
  expect captions(tab) == second
  tab.press("ctrl+z")
  expect captions(tab) == first
  tab.press("ctrl+shift+z")
  tab.reload()
  expect captions(tab) == second
}

test "Undo can't erase what another tab has done" {
  (tab, other) = (open_tab("/"), open_tab("/"))
  tab.click("Choose offspring 1")
  other.click("Choose offspring 2")
  expect captions(tab) == captions(other) and tab.is_disabled("Undo")
}

test "the wishes steer the offspring" {
  tab = open_tab("/")
  tab.click("Fewer")
  for number in 1..=6 { expect patches(tab, child(number)).size is 5..=8 }
  tab.click("More")
  for number in 1..=6 { expect patches(tab, child(number)).size > 9 }
  tab.click("Hunt for all different")
  expect tab.count(css(".litter .all-different")) == 6
}

const none_found = "None of these is all different."

test "a hunt that finds nothing says so" {
  set_time_limit(120s)
  tab = open_tab("/")
  tab.type("Smallest piece you'll sew", "5 in")
  expect not tab.is_visible(none_found)
  tab.click("Hunt for all different")
  expect tab.count(css(".litter li")) == 6 and tab.is_visible(none_found)
  tab.type("Smallest piece you'll sew", "4 in")
  expect tab.is_visible(css("{child(1)} .all-different")) and not tab.is_visible(none_found)
}

test "a hunt with no offspring only says that none could be sewn" {
  tab = open_tab("/")
  tab.type("Longest side, at most", "16 in")
  tab.type("Smallest piece you'll sew", "6 in")
  tab.click("Hunt for all different")
  expect tab.has_text(css("main"), "None of the offspring could be sewn.")
  expect tab.count(css(".litter li")) == 0 and not tab.is_visible(none_found)
}

test "through any breeding, the page says that a hunt has failed just when it has" {
  set_time_limit(480s)
  var rng = random.new(1), seen = Set<(Bool, Bool)>()
  tab = open_tab("/")
  for _ in 0..24 {
    match rng.below(4) {
      0 => tab.type("Smallest piece you'll sew", "{rng.between(1, 5)} in")
      1 => tab.click(["Fewer", "Any", "More", "Exact size"][rng.below(4)])
      2 => tab.click("Six more")
      else => tab.click("Choose offspring 1")
    }

    if rng.chance(0.3) { tab.click("Hunt for all different") }
    is_hunting = tab.is_checked("Hunt for all different")
    has_none = tab.count(css(".litter .all-different")) == 0
    has_offspring = tab.count(css(".litter li")) > 0
    expect tab.is_visible(none_found) == (is_hunting and has_offspring and has_none)
    seen.add((is_hunting, has_none))
  }

  // The switch was both on and off, for litters with one and without.
  expect seen.size == 4
}

test "a saved quilt that doesn't grow gives way to the first one" {
  tab = open_tab("/")
  tab.click("Choose offspring 6")
  saved = tab.stored(:local, "bench") else panic("the bench is saved")
  tab.store(:local, "bench", saved.replace(`"left":`, `"left":9`))
  tab.reload()
  expect tab.texts(css(".stage .size")) == ["66 × 64 in"] and tab.count(css(".litter li")) == 6
}

test "a damaged seed doesn't take the quilt with it" {
  tab = open_tab("/")
  tab.click("Choose offspring 6")
  picked = patches(tab, ".stage")
  _ = reading.damage(tab, "bench", `"seed"`, `"sead"`)
  expect patches(tab, ".stage") == picked and tab.count(css(".litter li")) == 6
}

test "saved wishes that can't be read are forgotten" {
  tab = open_tab("/")
  first = captions(tab)
  tab.click("More")
  expect captions(tab) != first
  _ = reading.damage(tab, "wishes", "more", "most")
  expect captions(tab) == first and tab.attribute("Any", "aria-pressed") == "true"
}

test "breeding goes on when the browser can't save" {
  tab = open_tab("/")
  tab.set_storage_full(true)
  picked = patches(tab, child(3))
  tab.click("Choose offspring 3")
  expect patches(tab, ".stage") == picked
}

test "a first visit has the same six offspring every time, and others for an exact size" {
  tab = open_tab("/")
  expect tab.texts(css(".litter .count")) == [9, 10, 10, 8, 10, 11].map(it => "{it} squares")
  expect tab.texts(css(".litter .size")) == [
    "53⅜ × 60⅜ in", "65⅝ × 65 in", "57½ × 47 in", "58⅛ × 65⅝ in", "63⅛ × 61¼ in", "58⅛ × 65⅞ in",
  ]
  for number in 1..=6 {
    expect tab.is_visible(css("{child(number)} .all-different")) == (number <= 3)
  }

  expect tab.has_text(css(".discarded"), "Discarded 7 layouts ")
  tab.click("Exact size")
  expect tab.texts(css(".litter .count")) == [9, 10, 8, 9, 8, 8].map(it => "{it} squares")
}

test "with no offspring, wider fabric is only suggested for an exact size" {
  tab = open_tab("/")
  tab.click("Exact size")
  choose_size(tab, "16 in", "16 in")
  tab.type("Smallest piece you'll sew", "6 in")
  opening = "None of the offspring could be sewn. Try a larger quilt"
  expect tab.texts(css(".panel .empty")) == ["{opening} or wider fabric, or allow smaller pieces."]
  tab.click("Exact size")
  tab.type("Longest side, at most", "16 in")
  expect tab.texts(css(".panel .empty")) == ["{opening}, or allow smaller pieces."]
}
