// A patch of a crop's color, for the panel.
import ./crops { Crop }

// With a `share`, it stretches to take that much of a bar.
pub view Swatch(crop: Crop, share: Int = 0) {
  <span
    class="swatch"
    style.flex-grow={share}
    style.background-color="rgb({crop.color >> 16} {(crop.color >> 8) & 255} {crop.color & 255})"
  ></span>
}
