import test_tabs { css, open_tab }
import ./reading { is_near, rect_at }

with test_tabs

test "each fabric's length is enough for its pieces" {
  tab = open_tab("/")
  tab.click("Pattern")

  // Only Ochre's two pieces, of 28½ and 14½ inches, don't fit side by side.
  expect tab.texts(css(".bolts p")) == [
    "Madder #1 1⅛ yd", "Midnight #2 ⅞ yd", "Ochre #3 1¼ yd", "Linen #4 ⅝ yd", "Spruce #5 ⅝ yd",
    "Blush #6 ½ yd",
  ]
  expect tab.texts(css(".bolts li:nth-child(3) text")) == ["C", "G"]

  // The diagram has 15 units to an inch.
  g = rect_at(tab, ".bolts li:nth-child(3) g:nth-of-type(2) .cut-edge")
  expect g.left == 0.0 and is_near(g.top, 28.5 * 15.0) and is_near(g.width, 14.5 * 15.0)
  expect is_near(rect_at(tab, ".bolts li:nth-child(3) g:nth-of-type(2) .seam").width, 14.0 * 15.0)
}

test "a piece that's wider than the bolt is pointed out" {
  tab = open_tab("/")
  tab.click("Pattern")
  expect tab.count(css(".bolts small")) == 0
  tab.type("Longest side, at most", "80 in")
  expect tab.texts(css(".bolts small")) == ["Needs wide fabric, of at least 43¼ in."]
}

test "a fabric that's painted out isn't bought" {
  tab = open_tab("/")
  tab.click("Fabrics")
  tab.click("Square 6, of side 8, in Blush #6")
  tab.click("Pattern")
  expect tab.texts(css(".bolts b")) == ["1½ yd", "⅞ yd", "1¼ yd", "⅝ yd", "⅝ yd"]
}
