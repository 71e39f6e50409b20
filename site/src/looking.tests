// Helpers for tests that open the page and look at its picture. Places are in the world's units.
import shading { Vec2, Vec3, vec2, vec3 }
import test_tabs { BrowserTab, TestColor, css, open_blank_tab, wait }
import ./crops { Crop }
import ./stage { Stage }

pub fn open_mill() -> BrowserTab {
  tab = open_blank_tab()
  tab.add_gpu()
  tab.resize(1130, 620)
  tab.set_frame_rate(10)
  tab.visit("/")
  wait(250ms)
  tab
}

// The mill runs just the same without a GPU, and a test of it is much quicker.
pub fn open_undrawn() -> BrowserTab {
  tab = open_blank_tab()
  tab.set_frame_rate(10)
  tab.visit("/")
  tab
}

// Opens the page on a book that was saved earlier.
pub fn open_with_book(kept: Str) -> BrowserTab {
  tab = open_undrawn()
  tab.store(:local, "book", kept)
  tab.reload()
  tab
}

// Lets time pass without drawing, which is slow in a test, and then draws a frame.
pub fn watch_for(tab: BrowserTab, time: Duration) {
  tab.set_gpu_drawing(false)
  wait(time)
  tab.set_gpu_drawing(true)
  wait(200ms)
}

fn stage_of(tab: BrowserTab) -> Stage {
  canvas = tab.bounding_box(css("canvas"))
  Stage(F32(canvas.width), F32(canvas.height))
}

pub fn pixel_of(tab: BrowserTab, place: Vec2) -> Vec2 { stage_of(tab).to_canvas(place) }

pub fn color_at(tab: BrowserTab, x: F32, y: F32) -> TestColor {
  pixel = pixel_of(tab, vec2(x, y))
  tab.color_at(css("canvas"), pixel.x, pixel.y)
}

// The colors of `count` pixels along a line, from 0 to 255.
pub fn colors_along(tab: BrowserTab, from: Vec2, to: Vec2, count: Size) -> List<Vec3> {
  stage = stage_of(tab)
  List.filled_by(count, k => {
    pixel = stage.to_canvas(from.mix(to, F32(k) / F32(count - 1)))
    color = tab.color_at(css("canvas"), pixel.x, pixel.y)
    vec3(F32(color.r), F32(color.g), F32(color.b))
  })
}

// Kernels vary, so this takes the mean of a few.
fn mean_color(tab: BrowserTab, x: F32, y: F32) -> Vec3 {
  var sum: Vec3 = Vec3.zero()
  for color in colors_along(tab, vec2(x - 2.5, y), vec2(x + 2.5, y), 9) { sum += color }
  sum / 9
}

pub fn brightness_at(tab: BrowserTab, x: F32, y: F32) -> F32 { mean_color(tab, x, y).length() }

// The crop whose hue is nearest, or none where it's too dark to be grain.
pub fn crop_at(tab: BrowserTab, x: F32, y: F32) -> Crop? {
  seen = mean_color(tab, x, y)
  if seen.length() < 90 { return none }
  Crop.all.max_by(crop => {
    color = vec3(F32(crop.color >> 16), F32((crop.color >> 8) & 255), F32(crop.color & 255))
    (color.normalize_or_zero().dot(seen) * 100).to_int_clamped()
  })
}
