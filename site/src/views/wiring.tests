import test_tabs { css, open_tab }
import ./reading { is_near, number_at }

with test_tabs

test "each junction's currents balance, and its voltage is exact" {
  tab = open_tab("/")
  tab.click("Circuit")
  expect tab.texts(css(".balance")) == [
    "33 from the battery = 18 + 15",
    "15 = 7 + 8",
    "18 = 14 + 4",
    "4 + 7 = 10 + 1",
    "1 + 8 = 9",
    "14 + 10 + 9 = 33 to the battery",
  ]
  expect tab.texts(css(".voltage"))
    == ["1 volt", "17/32 volt", "7/16 volt", "5/16 volt", "9/32 volt", "0 volt"]
}

test "a junction's bar lies along its seam" {
  tab = open_tab("/")
  tab.click("Circuit")
  expect tab.count(css(".wire")) == 9 and tab.count(css(".bar")) == 6

  // The fourth runs along the tops of the squares of 10 and 1.
  drawn = reading.patches(tab, ".stage")
  (ten, one, bar) = (drawn[6], drawn[7], ".bar:nth-of-type(4)")
  expect is_near(number_at(tab, bar, "y1"), ten.top)
  expect is_near(number_at(tab, bar, "x1"), ten.left + 5.0)
  expect is_near(number_at(tab, bar, "x2"), one.left + one.width - 5.0)
}

test "a bred quilt has a wire down the middle of each square, and level bars" {
  tab = open_tab("/")
  tab.click("Choose offspring 6")
  tab.click("Circuit")
  for at, patch in reading.patches(tab, ".stage") {
    expect tab.attribute(css(".wire:nth-of-type({2 * at + 1})"), "d")
      == "M{patch.left + patch.width / 2.0} {patch.top}v{patch.height}"
  }

  for number in 1..=tab.count(css(".junctions li")) {
    bar = ".bar:nth-of-type({number})"
    expect number_at(tab, bar, "y1") == number_at(tab, bar, "y2")
  }
}
