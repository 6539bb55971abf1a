import test_tabs { css }
import ./visits { open_pattern }

with test_tabs

test "the pattern lists batting, backing and binding for its size and the fabric's width" {
  tab = open_pattern()
  expect tab.texts(css(".finishing dt")) == ["Batting", "Backing", "Binding"]
  expect tab.texts(css(".finishing dd"))
    == ["74 × 72 in", "2 panels of 72 in, 4 yd", "8 strips, ⅝ yd"]

  tab.type("Longest side, at most", "96 in")
  tab.type("Fabric width", "54 in")
  expect tab.texts(css(".finishing dd"))
    == ["102⅞ × 100 in", "2 panels of 100 in, 5⅝ yd", "8 strips, ⅝ yd"]
  expect tab.has_text(css(".pattern"), "each 2½ in strip, across the whole width of 54 in fabric")
}
