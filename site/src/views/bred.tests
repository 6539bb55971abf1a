// Bred quilts for the pattern's tests. What each should need is worked out here from its picture,
// with none of the rules that the page uses.
import test_tabs { BrowserTab, css, open_tab }
import ../rules/quilt { Quilt }
import ../rules/samples
import ../rules/tape { digits, marks_in }
import ./reading { Drawn }
import ./visits

// Every length here is in marks. `left`, `top` and `side` place a piece on the finished quilt.
pub data Wanted { letter: Text, slot: Int, left: Int, top: Int, side: Int, cut: Int }

// The pieces are in the order that they're drawn.
pub data Bred { tab: BrowserTab, is_metric: Bool, allowance: Int, long: Int, pieces: List<Wanted> }

pub const titles: List<Text> = [
  "Madder #1", "Midnight #2", "Ochre #3", "Linen #4", "Spruce #5", "Blush #6",
]

type Origin = picked(wish: Text, times: Int) | largest

// A test that calls this runs for each of these quilts, on both rulers.
pub fn each_pattern() -> Bred {
  origin = each(Origin.picked("Fewer", 1), Origin.picked("More", 6), Origin.largest)
  open_bred(origin, each(false, true))
}

pub fn largest_pattern(is_metric: Bool) -> Bred { open_bred(:largest, is_metric) }

fn open_bred(origin: Origin, is_metric: Bool) -> Bred {
  tab = open_tab("/")
  (longest, seam) = if is_metric { ("235 cm", "0.7 cm") } else { ("102 in", "⅜ in") }
  if is_metric { tab.type("Units", "Centimeters") }
  tab.type("Longest side, at most", longest)
  tab.type("Seam allowance", seam)
  match origin {
    :picked(wish, times) => {
      tab.click(wish)
      for _ in 0..times { tab.click("Choose offspring 2") }
    }
    :largest => visits.take_up(tab, Quilt(samples.twenty_four_squares()))
  }

  // Each square is labeled with its side in units.
  drawn = reading.patches(tab, ".stage")
  units =
    rounded(F64(digits(tab.texts(css(".sides text"))[0])) * reading.quilt_span / drawn[0].width)
  (long, allowance) = (marks_in(longest) / units * units, marks_in(seam))
  tab.click("Pattern")
  Bred {
    tab,
    is_metric,
    allowance,
    long,
    pieces: drawn.map(it => wanted(it, drawn, long, allowance)),
  }
}

fn wanted(patch: Drawn, all: [Drawn], long: Int, allowance: Int) -> Wanted {
  rank = all.count(it => (-it.width, it.top, it.left) < (-patch.width, patch.top, patch.left))
  corner = all.min_by(it => it.left + it.top) else panic("a quilt has squares")
  zoom = F64(long) / reading.quilt_span
  side = rounded(patch.width * zoom)
  Wanted {
    letter: "{Char(u8(65 + rank))}",
    slot: digits(patch.fill.replace("url(#fabric-", "").replace(")", "")),
    left: rounded((patch.left - corner.left) * zoom),
    top: rounded((patch.top - corner.top) * zoom),
    side,
    cut: side + 2 * allowance,
  }
}

pub fn Bred.piece(self, letter: Str) -> Wanted {
  @pieces.first_where(it => it.letter == letter) else panic("no piece has that letter")
}

fn rounded(number: F64) -> Int { number.round().to_int() else panic("it isn't finite") }
