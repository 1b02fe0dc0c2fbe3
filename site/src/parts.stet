// Small pieces that several screens draw.
import ../../share/colors { Color }
import ../../share/weights { Kg }

// A weight in a table. A zero is dimmed, so that the eye goes to the rest.
pub view Figure(weight: Kg?) {
  if weight is some(known) {
    <span class="number" class.muted={known == 0}>{weights.figure(known)}</span>
  } else {
    <span class="muted">"–"</span>
  }
}

// A glaze's test tile, dipped so that its foot is bare.
pub view Tile(color: Color) {
  <span class="tile" aria-hidden="true" style.background-color={color.css}></span>
}
