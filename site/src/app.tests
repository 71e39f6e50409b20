import shading { vec2 }
import test_tabs { css, open_tab, wait }
import ./belt { Belt }
import ./gestures { lift, put_down }
import ./looking { brightness_at, color_at, colors_along, crop_at, open_mill, pixel_of, watch_for }
import ./reading { wait_for_sack }

with test_tabs

test "the first screen has six layers of grain in a wooden bin, beside a window" {
  set_time_limit(12m)
  tab = open_mill()
  expect [110, 98, 83, 67, 52, 37, 20].map(y => crop_at(tab, -24, F32(y)))
    == [:red_wheat, :maize, :blue_corn, :green_spelt, :purple_rye, :oats, none]
  for wall in [color_at(tab, -49.5, 15), color_at(tab, 49.5, 15), color_at(tab, 26, 119.5)] {
    expect wall.r > 120 and wall.r > wall.b + 40
  }

  expect color_at(tab, 73, 66).r > 170

  // The belt's edge and its hollow, a shelf and a post.
  expect color_at(tab, -25.5, 168.6).r > 80 and color_at(tab, -25.5, 171.2).r < 35
  expect color_at(tab, -100, 112.6).r > 110 and color_at(tab, 54, 160).r > 90
}

test "gaps rise from the outlet, a funnel forms, and the grain beside it is dulled" {
  set_time_limit(12m)
  tab = open_mill()
  fresh = brightness_at(tab, -40, 67)
  expect colors_along(tab, vec2(0, 40), vec2(0, 100), 90).all(color => color.length() > 50)
  watch_for(tab, 12s)
  expect colors_along(tab, vec2(0, 70), vec2(0, 125), 90).count(color => color.length() < 25) >= 2
  expect crop_at(tab, 0, 85) == :oats and brightness_at(tab, 0, 85) > 320
  expect crop_at(tab, -40, 67) == :green_spelt and brightness_at(tab, -40, 67) < fresh * 0.8
}

test "sacks fill under the spout, and go to the rack in order" {
  set_time_limit(12m)
  tab = open_mill()
  expect crop_at(tab, 0, 164) is none and color_at(tab, -135, 120).r < 80
  watch_for(tab, 700ms)
  expect crop_at(tab, 0, 164) == :red_wheat and color_at(tab, -7, 154).r < 60
  stream =
    [140.5, 142, 143.5].flat_map(y => colors_along(tab, vec2(-5, F32(y)), vec2(5, F32(y)), 20))
  expect stream.any(color => color.x > 150 and color.y < 100)
  watch_for(tab, 18s)
  expect crop_at(tab, -135, 131) == :red_wheat and crop_at(tab, -67.5, 131) != :red_wheat

  // The first sack is of burlap, and has a 1 stenciled down its middle.
  (cloth, ink) = (color_at(tab, -138, 120.7), color_at(tab, -135, 120.7))
  expect cloth.r > 110 and cloth.r > cloth.b + 30 and ink.r < 60
}

test "a sack that holds old grain wears a tag, and the sacks before it don't" {
  set_time_limit(12m)
  tab = open_mill()
  tab.click("Fast")
  tab.set_gpu_drawing(false)
  wait_for_sack(tab, 8)
  tab.click("Shut the outlet")
  watch_for(tab, 1s)

  // Sack 6 has 2 old grains and sack 7 has 21, so only the second has paper where a second digit
  // is.
  belt = Belt { open_sack: 8, ticks_into_change: 200 }
  for (x, first_with_paper) in [(4.5, 5), (8.0, 6)] {
    for sack in 0..7 {
      middle = belt.place_of(sack) + vec2(F32(x), -23.5)
      colors = colors_along(tab, middle - vec2(0, 2.2), middle + vec2(0, 2.2), 12)
      expect colors.any(color => color.z > 160) == (sack >= first_with_paper)
    }
  }
}

test "a cart leaves its dock and spreads a new delivery over the old ones" {
  set_time_limit(12m)
  tab = open_mill()
  expect color_at(tab, 75, -8).r > 100 and crop_at(tab, 42, 24) is none
  watch_for(tab, 7s)
  expect color_at(tab, 75, -8).r < 70 and crop_at(tab, 42, 24) == :durum
  expect colors_along(tab, vec2(-48, -7), vec2(48, -7), 49).count(color => color.x > 100) > 6
}

test "the mill is drawn again after the GPU is lost" {
  set_time_limit(12m)
  tab = open_mill()
  tab.lose_gpu(1s)
  watch_for(tab, 5s)
  expect crop_at(tab, -40, 67) == :green_spelt
}

test "the page fits a phone, where the lens is held clear of the finger" {
  set_time_limit(12m)
  tab = open_mill()
  tab.click("Pause")
  tab.resize(390, 800)
  watch_for(tab, 0s)
  expect not tab.overflows_horizontally(css("html"))
    and not tab.overflows_horizontally(css("aside"))
  expect crop_at(tab, -24, 34) == :oats
  put_down(tab, :finger, pixel_of(tab, vec2(-24, 67)))
  watch_for(tab, 0s)
  expect crop_at(tab, -24, 34) == :green_spelt
  lift(tab, :finger)
  watch_for(tab, 0s)
  expect crop_at(tab, -24, 34) == :oats
}

// A browser takes the focus from anything that's `:disabled`.
test "no mix of controls makes the page panic, or puts one out of the keyboard's reach" {
  set_time_limit(5m)
  tab = test_tabs.open_blank_tab()
  tab.set_frame_rate(10)
  tab.visit("/")
  for _ in 0..12 {
    tab.run_random_steps(4)
    expect tab.count(css(":disabled")) == 0
    wait(300ms)
  }

  expect tab.is_visible("First In, Last Out")
}

test "a browser that has no WebGPU is told so" {
  tab = open_tab("/")
  wait(100ms)
  expect tab.is_visible("This page needs WebGPU.")
}
