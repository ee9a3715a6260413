// Puts the lists' colors on the page.
import ../rules/sheet { Color }

pub fn channels(color: Color) -> (Int, Int, Int) {
  (color >> 16, (color >> 8) & 0xff, color & 0xff)
}

pub view Dot(color: Color) {
  (red, green, blue) = channels(color)

  <span class="dot" style.background-color="rgb({red} {green} {blue})"></span>
}

// A list's name after its color, or an alliance's after those of all its lists.
pub view Name(name: Str, colors: [Color]) {
  <span class="name">
    <span class="dots">
      for i, color in colors key i { <Dot color={color}/> }
    </span>
    <span class="words">{name}</span>
  </span>
}

// Whether black is easier to read on this color than white.
pub fn is_light(color: Color) -> Bool {
  (red, green, blue) = channels(color)
  299 * red + 587 * green + 114 * blue > 140_000
}
