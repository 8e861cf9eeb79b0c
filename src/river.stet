// The foot of the answer page, in the page's own measure: the river, the buffalo in it, and the
// hoofprints that lead there. It's drawn for a buffalo that faces left, and the page may mirror it.
// The bank drops away early, to leave dry land for the widest key.
import markup
import random
import ./figure { Color }
import ./scatter { Point }

// Where the hoofprints reach the water.
const landing = Point { x: 560, y: 2440 }

fn reeds(x: Int, y: Int, edit rng: random.Rng) -> Html {
  var blades = ""
  for _ in 0..7 {
    (lean, rise) = (rng.between(-55, 55), rng.between(70, 150))
    blades += "M{x + lean / 2} {y + rng.below(14)}q{lean / 6} {-rise / 2} {lean} {-rise}"
  }

  "<path d='{blades}' fill='none' stroke='#6f8a55' stroke-width='5' stroke-linecap='round' opacity='0.75'/>\n"
}

// The buffalo wallows, with the water lapping at its chin.
fn bather(color: Color) -> Html {
  """
    <g transform="translate(330 2530) scale(0.52)">
    <path d="M270 372C330 270 480 262 600 280C690 292 750 326 776 372Q520 400 270 372Z" fill="{color.near}" stroke="#3a2a22" stroke-width="5" filter="url(#clay)"/>
    {figure.head(color)}
    <path d="M130 384Q200 424 330 410M380 400Q600 424 820 378M60 404Q180 470 420 448M520 452Q740 456 900 402" fill="none" stroke="#fff" stroke-width="10" stroke-linecap="round" opacity="0.85"/>
    </g>

    """
}

pub fn water(color: Color, edit rng: random.Rng) -> Html {
  var ripples = ""
  for _ in 0..16 {
    x = rng.between(120, 840)
    ripples += "M{x} {rng.between(2420 + x / 4, 2820)}q25 10 50 0t50 0"
  }

  """
    <g id="river" filter="url(#wet)">
    <path d="M90 2360C330 2350 520 2420 740 2490C900 2540 950 2640 980 2730C1010 2820 1060 2846 1200 2850C1500 2858 1800 2844 2010 2854V2885H90Z" fill="#6aa9cf" opacity="0.6"/>
    <path d="M90 2480C330 2470 560 2540 760 2620C900 2680 900 2820 1100 2875H90Z" fill="#3f86b8" opacity="0.45"/>
    <path d="M90 2690C300 2670 600 2740 860 2870H90Z" fill="#2f6ea6" opacity="0.3"/>
    </g>
    <path d="{ripples}" fill="none" stroke="#fff" stroke-width="4" stroke-linecap="round" opacity="0.6"/>
    {reeds(170, 2370, edit rng)}{reeds(280, 2385, edit rng)}{reeds(880, 2570, edit rng)}{bather(color)}
    """
}

// Where the hoofprints' track is at height y. It keeps to its lane until `clear_of`, which is below
// all the pieces, and then bends toward the landing.
fn track(gate: Point, clear_of: Int, size: Int, y: F64) -> F64 {
  sway = 0.22 * F64(size) * ((y - F64(gate.y)) / F64(size)).sin()
  progress = ((y - F64(clear_of)) / F64(landing.y - clear_of)).clamp(0.0, 1.0)
  F64(gate.x) + sway + F64(landing.x - gate.x) * progress * progress * (3.0 - 2.0 * progress)
}

// Cloven prints from the gate to the water, left and right by turns. `size` is a square's width.
pub fn hoofprints(gate: Point, clear_of: Int, size: Int) -> Html {
  scale = F64(size) / 100.0
  var prints = List<Html>(), y = F64(gate.y) + 55.0 * scale, side = 1.0
  while y < F64(landing.y) {
    x = track(gate, clear_of, size, y)
    heading = (track(gate, clear_of, size, y + 1.0) - x).atan2(1.0)
    aside = 27.0 * scale * side
    place = "{(x + aside * heading.cos()).round()} {(y - aside * heading.sin()).round()}"
    prints.push("""
      <g class="hoofprint" transform="translate({place}) rotate({(-heading.to_degrees()).round()}) scale({scale.to_fixed(2)})"><ellipse rx="33" ry="36" fill="#8fb9d2" opacity="0.45" filter="url(#bleed)"/><path d="M-3 -18C-26 -34 -32 6 -7 27C-2 14 -7 -2 -3 -18ZM3 -18C26 -34 32 6 7 27C2 14 7 -2 3 -18Z" fill="#55616b" opacity="0.85"/></g>

      """)
    y += 78.0 * scale * heading.cos()
    side = -side
  }

  Html.join(prints)
}
