import test_tabs { BrowserTab, css }
import ./visits { choose_size, open_exact, open_pattern }

with test_tabs

test "the pattern lists batting, backing and binding for its size and the fabric's width" {
  tab = open_pattern()
  expect tab.texts(css(".finishing dt")) == ["Batting", "Backing", "Binding"]
  expect tab.texts(css(".finishing dd"))
    == ["74 × 72 in", "2 panels of 72 in, 4 yd", "8 strips, ⅝ yd"]

  tab.type("Longest side, at most", "96 in")
  tab.type("Fabric width", "54 in")
  expect tab.texts(css(".finishing dd"))
    == ["102⅞ × 100 in", "2 panels of 100 in, 5⅝ yd", "8 strips, ⅝ yd"]
  expect tab.has_text(css(".pattern"), "each 2½ in strip, across the whole width of 54 in fabric")
}

fn finishing_of(tab: BrowserTab) -> Text { tab.texts(css(".finishing dd")).join("; ") }

test "an exact quilt is finished at its whole size, borders and all" {
  set_time_limit(120s)
  tab = open_exact("70 in", "90 in")
  expect finishing_of(tab) == "98 × 78 in; 2 panels of 98 in, 5½ yd; 9 strips, ⅝ yd"
  choose_size(tab, "90 in", "100 in")
  expect finishing_of(tab) == "108 × 98 in; 3 panels of 98 in, 8¼ yd; 11 strips, ⅞ yd"
  tab.type("Fabric width", "108 in")
  expect finishing_of(tab) == "108 × 98 in; 1 panel of 98 in, 2¾ yd; 4 strips, ⅜ yd"
}

test "in centimeters, the backing and the binding are bought by the meter" {
  tab = open_exact("150 cm", "200 cm", ruler: "Centimeters")
  expect finishing_of(tab) == "220 × 170 cm; 2 panels of 220 cm, 4.4 m; 8 strips, 0.6 m"
}
