import test_tabs { BrowserTab, css, open_tab }
import ../rules/measure
import ../rules/quilt { Quilt }
import ../rules/samples
import ../rules/sizing { lap_quilt }
import ./visits { choose_size, first_pattern, pattern_of }
import ./widths { expect_nothing_cut_off }

with test_tabs

test "a quilt that's made too small says so, and offers the size that would do" {
  tab = open_tab("/")
  tab.type("Longest side, at most", "32 in")
  expect tab.texts(css(".stage .size")) == ["Too fine to sew"] and tab.is_visible(css(".too-fine"))
  tab.click("Allow 34 in")
  expect tab.texts(css(".stage .size")) == ["33 × 32 in"] and not tab.is_visible(css(".too-fine"))
}

test "a size that's just enough is the one offered" {
  tab = open_tab("/")
  tab.type("Longest side, at most", "64 in")
  tab.type("Smallest piece you'll sew", "2 in")
  expect tab.texts(css(".too-fine button")) == ["Allow 66 in"]
}

test "when nothing can be sewn, the page says what to change" {
  tab = open_tab("/")
  tab.type("Smallest piece you'll sew", "6 in")
  tab.type("Longest side, at most", "16 in")
  expect tab.has_text(css(".too-fine"), "No size here is large enough.")
  expect tab.has_text(css("main"), "None of the offspring could be sewn.")
}

test "a quilt that can only be measured in centimeters says so" {
  largest = Sizing { ..lap_quilt, ruler: :centimeters, longest: 2750, smallest: 10, allowance: 6 }
  tab = pattern_of(Quilt(samples.metric_only()), largest)
  expect tab.is_enabled("Print")
  tab.type("Units", "Inches")
  expect tab.texts(css(".too-fine p"))[1]
    == "No size in inches will do. Switch to centimeters, or pick another layout."
}

test "an exact quilt that can't be sewn has no pattern until the warning's offer is taken" {
  set_time_limit(120s)
  (chosen, offered, size, unit) = each(
    (
      Sizing { ..samples.exactly(90, 100), smallest: 20 },
      "Use 54 in fabric",
      "100 × 90 in",
      "2⅝ in",
    ),
    (samples.exactly(30, 30), "Make it 32 by 36 in", "36 × 32 in", "1 in"),
    (
      Sizing { ..samples.exactly(70, 90), smallest: 20 },
      "Make it 80 by 90 in, with 54 in fabric",
      "90 × 80 in",
      "2½ in",
    ),
  )
  tab = pattern_of(Quilt(samples.nine_squares()), chosen)
  expect tab.is_disabled("Print") and not tab.is_visible(css(".cutting-list"))
  expect tab.texts(css(".pattern .count")) == ["9 squares"]
    and tab.count(css(".too-fine button")) == 1
  tab.click(offered)
  expect tab.is_enabled("Print") and not tab.is_visible(css(".too-fine"))
  expect tab.texts(css(".pattern .size"))[0] == size
    and tab.has_text(css(".unit"), "each unit is {unit}.")
}

// With 4-inch pieces, this layout only leaves room for borders in a few sizes.
fn open_tight_fit(width: Str, length: Str, cloth: Str) -> BrowserTab {
  tab = pattern_of(Quilt(samples.tight_fit()), Sizing { ..samples.exactly(70, 90), smallest: 32 })
  choose_size(tab, width, length)
  tab.type("Fabric width", cloth)
  tab
}

test "the warning offers the nearest size that works, if no larger one does" {
  set_time_limit(240s)
  (width, length, cloth, offered) = each(
    ("76 in", "108 in", "108 in", "Make it 76 by 104 in"),
    ("72 in", "108 in", "108 in", "Make it 76 by 104 in"),
    ("70 in", "108 in", "40 in", "Make it 68 by 104 in, with 108 in fabric"),
    ("70 in", "90 in", "40 in", "Make it 76 by 104 in, with 108 in fabric"),
  )
  tab = open_tight_fit(width, length, cloth)
  expect tab.texts(css(".too-fine > *"))[1..] == [offered]
  tab.click(offered)
  expect not tab.is_visible(css(".too-fine"))
  expect tab.has_text(css(".unit"), "17 by 26 units, and each unit is 4 in.")
  expect tab.value("Smallest piece you'll sew") == "32" and tab.value("Seam allowance") == "2"
}

test "in centimeters too, the warning can offer a wider and shorter quilt" {
  set_time_limit(120s)
  tab = open_tab("/")
  tab.click("Exact size")
  choose_size(tab, "36 in", "52 in")
  tab.type("Fabric width", "108 in")
  tab.click("Choose offspring 2")
  tab.type("Units", "Centimeters")
  choose_size(tab, "180 cm", "270 cm")
  tab.type("Fabric width", "102 cm")
  tab.type("Smallest piece you'll sew", "10 cm")
  tab.click("Make it 190 by 260 cm, with 274 cm fabric")
  tab.click("Pattern")
  expect tab.has_text(css(".unit"), "17 by 26 units, and each unit is 10 cm.")
  expect tab.texts(css(".border-list .piece")) == ["L1, left", "R1, right"]
  expect tab.texts(css(".border-list b")) == ["11.2 × 261.2 cm", "11.2 × 261.2 cm"]
}

test "the warning still says so when no size will do" {
  set_time_limit(120s)
  tab = open_tight_fit("70 in", "90 in", "40 in")
  tab.type("Smallest piece you'll sew", "4¼ in")
  expect tab.texts(css(".too-fine > *"))[1..]
    == ["No size here is large enough. Allow smaller pieces, or pick another layout."]
}

test "the warning's longest offer isn't cut off at any width" {
  set_time_limit(240s)
  coarse = measure.converted(Sizing { ..samples.exactly(70, 90), smallest: 20 }, :centimeters)
  tab = first_pattern(coarse)
  expect tab.texts(css(".too-fine button")) == ["Make it 225 by 230 cm, with 137 cm fabric"]
  expect_nothing_cut_off(tab)
}
