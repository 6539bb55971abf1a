import test_tabs { css }
import ../rules/border
import ../rules/quilt { Quilt }
import ../rules/samples { exactly, with_linen }
import ../rules/sizing { Sizing }
import ../rules/yardage
import ./reading { spelled_out }
import ./visits { first_pattern, pattern_of }

test "each thin strip is in one run, whose label names just its strips and is clear of the others" (
  seed: u32,
) {
  drawn = samples.any_exact_size(seed)
  sizing = Sizing { ..drawn, inner_slot: drawn.border_slot }
  parts = border.parts(samples.wandered(samples.nine_squares(), seed, 3).tiling, sizing)
  cloth = yardage.yardages([], parts, sizing.fabric_width).first() else return
  zoom = reading.fabric_span / F64(cloth.width)
  strips = cloth.strips.map(it => Band {
    left: 0.0,
    top: F64(it.top) * zoom,
    width: F64(it.part.cut_length) * zoom,
    height: F64(it.part.cut_width) * zoom,
  })

  found = find(parts, strips)
  for strip in strips {
    expect found.count(run => run.first.top <= strip.top <= run.last.top) == Int(is_thin(strip))
  }

  for at, run in found {
    within = cloth.strips.filter(it => run.first.top <= F64(it.top) * zoom <= run.last.top)
    expect run.lines.flat_map(line => spelled_out(line)) == within.map(it => it.part.name())
    expect 0.0 <= run.label_top and run.label_bottom() <= depth(found)
    expect found[..at].all(earlier => earlier.label_bottom() < run.label_top)
  }
}

test "a bracket spans each run, from the end of its first strip to the end of its last"
    with test_tabs {
  tab = first_pattern(Sizing { ..exactly(72, 90), inner_slot: 1 })
  item = ".bolts li:nth-child(2)"
  expect tab.texts(css("{item} svg > text")) == ["L1", "L2", "R1", "R2"]

  // The squares' groups come first, and each strip has a cut edge and then a seam.
  strips = reading.last_rects(tab, "{item} svg", "part")
  for (group, label, from, to) in [
    (3, "IL1–IL2 IR1–IR2 IT1–IT2 IB1–IB2", 0, 7),
    (4, "T1–T3 B1–B3", 12, 17),
  ] {
    run = "{item} .run:nth-of-type({group})"
    expect tab.texts(css("{run} text")).join(" ") == label
    (first, last) = (strips[2 * from], strips[2 * to])
    expect tab.attribute(css("{run} .bracket"), "d")
      == "M {first.width} {first.top} H 616 V {last.top + last.height} H {last.width}"
  }
}

test "no run's label is on the cloth, or outside its diagram" with test_tabs {
  set_time_limit(120s)

  // On the wide fabric, the label is taller than its run, and reaches below the cloth.
  sizing = each(exactly(72, 90), Sizing { ..exactly(90, 100), fabric_width: 108 * 8 })
  tab = first_pattern(Sizing { ..sizing, inner_slot: 1 })
  item = ".bolts li:nth-child(2)"
  (diagram, cloth) = (tab.bounding_box(css("{item} svg")), tab.bounding_box(css("{item} .spare")))
  labels = tab.bounding_boxes(css("{item} .run text"))
  expect labels.size == 6
  for label in labels {
    expect cloth.x + cloth.width < label.x and label.x + label.width <= diagram.x + diagram.width
    expect diagram.y <= label.y and label.y + label.height <= diagram.y + diagram.height
  }
}

test "a tiny square's letter stands above the cloth, so that its line doesn't cross the strips"
    with test_tabs {
  // Only the smallest square is in the inner border's fabric.
  quilt =
    Quilt.of(samples.nine_squares(), [0, 1, 2, 5, 2, 1, 4, 3, 4]) else panic("each has a fabric")
  tab = pattern_of(quilt, Sizing { ..with_linen(56, 58), fabric_width: 54 * 8 })
  item = ".bolts li:nth-child(4)"
  expect tab.texts(css("{item} text")).join(" ") == "I IL1 IR1 IT1–IT2 IB1–IB2"
  expect reading.number_at(tab, "{item} g:first-of-type > text", "y") < 0.0
  expect reading.number_at(tab, "{item} svg > line", "y2")
    < reading.number_at(tab, "{item} svg > line", "y1")
  expect (tab.attribute(css("{item} svg"), "viewBox") else "").starts_with("0 -")
}
