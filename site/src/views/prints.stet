// The fabrics' prints, as SVG patterns that any drawing on the page can be filled with.
import colors { Color }
import palette
import ../rules/fabric { Fabric, Print, Slot, Stash }

const white = colors.rgb(255, 252, 245)
const black = colors.rgb(40, 28, 24)

// Each print is one stroked path on a tile that's 40 wide. A dot is a stroke with no length.
table motif(print: Print) -> (Str, F64) {
  :solid   => ("", 0.0)
  :dots    => ("M10 10h0M30 30h0", 8.0)
  :stripes => ("M5 0v40M12 0v40M25 0v40M32 0v40", 1.5)
  :gingham => ("M10 0v40M30 0v40M0 10h40M0 30h40", 6.0)
  :blossom => ("M10 5.5h0M14.3 8.6h0M12.6 13.6h0M7.4 13.6h0M5.7 8.6h0M30 30h0", 4.6)
  :rings   => ("M0 20a20 20 0 0 0 40 0a20 20 0 0 0-40 0A20 20 0 0 0 20 0a20 20 0 0 0 20 20a20 20 0 0 0-20 20a20 20 0 0 0-20-20", 1.2)
  :crosses => ("M10 5v10M5 10h10M30 25v10M25 30h10", 1.8)
}

// Whichever of black and white is easier to read on this color.
pub fn ink_on(color: Color) -> Color {
  if palette.contrast(color, white) >= palette.contrast(color, black) { white } else { black }
}

// The page draws this once.
pub view Prints(stash: Stash) {
  <svg class="definitions" aria-hidden="true">
    <defs>
      for slot, cloth in stash key slot {
        <Tile slot={slot} cloth={cloth} is_pale={false}/>
        <Tile slot={slot} cloth={cloth} is_pale={true}/>
      }
      <radialGradient id="puff" cx="0.44" cy="0.42" r="0.8">
        <stop offset="0" stop-color="white" stop-opacity="0.1"/>
        <stop offset="0.6" stop-color="gray" stop-opacity="0"/>
        <stop offset="1" stop-color="black" stop-opacity="0.18"/>
      </radialGradient>
    </defs>
  </svg>
}

// The printed diagrams have dark ink over pale tiles. They can't use `fill-opacity` for that,
// because Chromium's PDF viewer can ignore it on a pattern.
view Tile(slot: Slot, cloth: Fabric, is_pale: Bool) {
  (path, thickness) = motif(cloth.print)
  ground = if is_pale { pale(cloth.color) } else { cloth.color }
  ink = ink_on(cloth.color)

  <pattern
    id="{if is_pale { "pale" } else { "fabric" }}-{slot}"
    width="40"
    height="40"
    patternUnits="userSpaceOnUse"
  >
    <rect x="-1" y="-1" width="42" height="42" fill="{ground}"/>
    <path
      d={path}
      fill="none"
      stroke="{if is_pale { pale(ink) } else { ink }}"
      stroke-width={thickness}
      stroke-linecap="round"
      stroke-opacity={if ink == white { 0.34 } else { 0.15 }}
    />
  </pattern>
}

fn pale(color: Color) -> Color {
  colors.rgb(lighter(color.red()), lighter(color.green()), lighter(color.blue()))
}

fn lighter(channel: u8) -> u8 { 170 + channel / 3 }

pub view Swatch(slot: Slot, ...svg) {
  <svg aria-hidden="true" width="20" height="20" ...>
    <rect width="100%" height="100%" rx="4" fill="url(#fabric-{slot})" stroke="#0004"/>
  </svg>
}
