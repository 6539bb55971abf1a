import test_tabs { css }
import ../rules/samples { exactly }
import ./reading { is_near, last_rects, patches, rect_at }
import ./visits { first_pattern }

with test_tabs

test "an exact quilt's picture has its borders, and what's drawn over it keeps to the squares" {
  tab = first_pattern(exactly(70, 90))
  tab.click("Circuit")
  expect tab.texts(css(".stage .caption > *")) == ["9 squares", "90 × 70 in", "All different"]

  inch = reading.quilt_span / 90.0
  corner = (0.0, 10.0 * inch)
  parts = last_rects(tab, ".stage .picture", "part")
  expect parts.all(it => it.fill == "url(#fabric-1)")
  expect parts.map(it => it.in_inches(corner, inch)) == [
    "0 1 9.875 34", "0 35 9.875 34", "80 1 10 34", "80 35 10 34",
    "0 0 30 1", "30 0 30 1", "60 0 30 1", "0 69 30 1", "30 69 30 1", "60 69 30 1",
  ]

  largest = patches(tab, ".stage")[0]
  expect largest.in_inches(corner, inch) == "9.875 1 38.25 38.25"
  expect reading.is_centered_on(tab, ".sides text:first-of-type", largest)
  expect rect_at(tab, ".dusk").in_inches(corner, inch) == "9.875 1 70.125 68"
  expect tab.count(css(".wire")) == 9 and tab.count(css(".bar")) == 6
  tab.click("Fabrics")
  expect rect_at(tab, ".target:first-of-type").surrounds(largest, 0.0)
}

test "an inner border is pictured between the squares and the outer one" {
  tab = first_pattern(samples.with_linen(90, 100))
  inch = reading.quilt_span / 100.0
  corner = (0.0, 5.0 * inch)
  parts = last_rects(tab, ".preview .picture", "part")
  expect parts.map(it => it.fill)
    == List<Text>.filled(8, "url(#fabric-3)") + List<Text>.filled(10, "url(#fabric-1)")
  expect parts[..12].map(it => it.in_inches(corner, inch)) == [
    "13.875 11 1 34", "13.875 45 1 34", "85 11 1 34", "85 45 1 34",
    "13.875 10 36.125 1", "50 10 36 1", "13.875 79 36.125 1", "50 79 36 1",
    "0 10 13.875 35", "0 45 13.875 35", "86 10 14 35", "86 45 14 35",
  ]
  expect patches(tab, ".preview")[0].in_inches(corner, inch) == "14.875 11 38.25 38.25"
}

test "each offspring and favorite is pictured at the exact size, with no gap or overlap" {
  set_time_limit(120s)
  tab = first_pattern(each(exactly(70, 90), samples.with_linen(70, 90)))
  tab.click("Breed")
  tab.click("Keep this quilt")
  for place in List.filled_by(6, at => ".litter li:nth-child({at + 1})") + [".shelf li"] {
    bound = rect_at(tab, "{place} .binding")
    (width, height) = (bound.width - 2.0 * binding, bound.height - 2.0 * binding)
    expect tab.texts(css("{place} .size"))[0]
      == if width > height { "90 × 70 in" } else { "70 × 90 in" }
    expect is_near(width * height, reading.quilt_span * reading.quilt_span * 70.0 / 90.0)

    top = reading.Drawn {
      left: bound.left + binding,
      top: bound.top + binding,
      width,
      height,
      fill: "",
    }

    drawn = patches(tab, place) + last_rects(tab, "{place} .picture", "part")
    expect is_near(drawn.sum(it => it.shared_area(top)), width * height)
    expect is_near(drawn.sum(it => drawn.sum(other => it.shared_area(other))), width * height)
  }
}

test "an exact quilt that can't be sewn is pictured without borders" {
  tab = first_pattern(Sizing { ..exactly(90, 100), smallest: 20 })
  tab.click("Breed")
  expect tab.count(css(".stage .part")) == 0 and reading.fill_a_rectangle(patches(tab, ".stage"))
}
