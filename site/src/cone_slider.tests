import test_tabs { BrowserTab, css }
import ./gestures { drag, is_over_cone, point_at }
import ./helpers { Notch, Touch, design_after }
import ./looking { open_undrawn, open_with_book }
import ./reading { cone_width, kept_figures, readings, wait_for_count }

// The slider is moved at will, and then through every notch.
test "wherever the cone stands, each notch gives one width, and a higher one never gives less" (
  placing: (Notch, u8, u8),
  then: List<Touch>,
  notches: List<Notch>,
) {
  set_time_limit(2m)
  var touches: List<Touch> = [:cone(placing.0), :drag_cone(placing.1, placing.2)] + then
  start = design_after(touches).0
  var seen: List<(Int, F32)> = [(start.cone_notch(), start.fitted_cone().radius)]
  for notch in notches + List.filled_by(31, k => k) {
    touches.push(:cone(notch))
    (design, slope) = design_after(touches)
    cone = design.fitted_cone()
    expect design.cone_notch() == notch and cone.radius <= F32(notch)
    expect design.could_be_made(slope) and cone.apex().y > 11.99
    for (other, radius) in seen {
      expect (other > notch or radius <= cone.radius) and (other < notch or radius >= cone.radius)
    }

    seen.push((notch, cone.radius))
  }
}

test "a higher notch gives no less than a cone of that size would get, if it were put there" (
  touches: List<Touch>,
  place: (u8, u8),
  notch: Notch,
) {
  placing = touches + [:drag_cone(place.0, place.1)]
  var put_there = design_after(placing).0
  if notch <= put_there.cone_notch() { return }
  put_there.spare_notches = 0
  put_there.set_cone(copy put_there.cone.base, F32(notch))
  expect design_after(placing + [:cone(notch)]).0.fitted_cone().radius
    >= put_there.fitted_cone().radius
}

// ## As it's moved and read on the page

fn widths_at(tab: BrowserTab, notches: [Int]) -> List<Int> {
  var widths = List<Int>()
  for notch in notches {
    tab.type("Cone", "{notch}")
    widths.push(cone_width(tab))
  }

  widths
}

fn open_with_cone_at_top(slope: Int) -> BrowserTab {
  tab = open_undrawn()
  tab.click("Start again, empty")
  tab.type("Hopper", "{slope}")
  tab.type("Cone", "10")
  drag(tab, vec2(0, 100), vec2(0, 10))
  tab
}

fn draw_waist(tab: BrowserTab) {
  point_at(tab, 48, 60)
  tab.pointer_down()
  for y in [F32(60), 64.5] { point_at(tab, 0, y) }
  tab.pointer_up()
}

test "the cone's slider gives the width that there's room for" with test_tabs {
  set_time_limit(5m)
  tab = open_undrawn()
  tab.type("Cone", "30")
  tab.type("Hopper", "70")
  expect readings(tab).cone == "18 grains wide"
}

test "the cone is as wide as its slider says, whatever the walls round it" with test_tabs {
  set_time_limit(5m)
  tab = open_undrawn()
  tab.click("Start again, empty")
  for radius in [5, 14, 30] {
    tab.type("Cone", "{radius}")
    for slope in [5, 45, 60, 70] {
      tab.type("Hopper", "{slope}")
      width = cone_width(tab)
      expect is_over_cone(tab, F32(width) / 2 - 1, 104)
      expect not is_over_cone(tab, F32(width) / 2 + 1, 104)
    }
  }

  // One that's off to the side is squeezed out altogether.
  tab.type("Hopper", "35")
  tab.type("Cone", "10")
  drag(tab, vec2(0, 100), vec2(25, 100))
  expect is_over_cone(tab, 25, 104)
  tab.type("Hopper", "55")
  expect not is_over_cone(tab, 25, 104) and readings(tab).cone == "no room"
}

test "a cone over a waist never narrows as its slider goes up, and comes back as it was"
    with test_tabs {
  set_time_limit(5m)
  tab = open_with_cone_at_top(35)
  draw_waist(tab)
  expect widths_at(tab, [22, 23, 24, 25, 26, 27, 28, 29, 30]) == List.filled(9, 44)
  expect widths_at(tab, [22, 10]) == [44, 20]
}

test "a cone at the top of a steep bin never narrows as its slider goes up" with test_tabs {
  set_time_limit(5m)
  tab = open_with_cone_at_top(70)
  expect widths_at(tab, [25, 26, 27, 28, 29, 30, 26, 25]) == [50, 52, 52, 52, 52, 52, 52, 50]
}

test "a cone that was kept from growing is dragged from where it is, and grows once there's room"
    with test_tabs {
  set_time_limit(5m)
  tab = open_with_cone_at_top(35)
  draw_waist(tab)
  expect widths_at(tab, [30]) == [44]

  // Off the middle, it has a little less room over the waist.
  drag(tab, vec2(0, 30), vec2(1, 30))
  expect cone_width(tab) == 43
  tab.type("Hopper", "36")
  expect tab.value("Cone") == "30" and cone_width(tab) == 60
  expect widths_at(tab, [22, 30]) == [44, 60]
}

test "a cone that walls have squeezed out comes back only at a higher notch" with test_tabs {
  set_time_limit(5m)
  tab = open_undrawn()
  tab.click("Start again, empty")
  tab.type("Cone", "20")
  drag(tab, vec2(0, 100), vec2(18, 100))
  tab.type("Hopper", "70")
  for (notch, reading) in [
    (20, "no room"),
    (10, "no room"),
    (0, "none"),
    (10, "no room"),
    (21, "18 grains wide"),
    (10, "no room"),
    (30, "18 grains wide"),
  ] {
    tab.type("Cone", "{notch}")
    expect readings(tab).cone == reading
  }
}

// What the page saves for a trial at 70°, with the cone at the top and its slider at 30.
const spare_notch_book = `{"entries":[{"design":{"half_widths":[5.2,5.2,6.8378654,8.475731,10.113596,11.751461,13.389327,15.027192,16.665058,18.302923,19.940788,21.578655,23.216518,24.854385,26.492249,28.130116,29.767982,31.405846,33.043713,34.681576,36.319443,37.95731,39.595173,41.23304,42.870907,44.50877,46.146637,47.7845,48.2,48.2,48.2],"roughness":0.5,"cone":{"base":{"x":0,"y":57.9},"radius":27},"spare_notches":3},"slope":70,"held":5387,"old_grains":255,"stagnant_percent":0}]}`

test "a cone that was kept from growing is entered in the book, and Use puts its slider back"
    with test_tabs {
  set_time_limit(12m)
  tab = open_with_cone_at_top(70)
  tab.type("Cone", "30")
  for control in ["Fast", "Try this bin"] { tab.click(control) }
  wait_for_count(tab, 24)
  expect kept_figures(tab) == [(5387, 255, 0)] and tab.stored(:local, "book") == spare_notch_book
  tab.reload()
  tab.click("Use 70°, roughness 50, cone 52 wide")
  expect tab.value("Cone") == "30" and cone_width(tab) == 52
  expect widths_at(tab, [28, 20, 30]) == [52, 40, 52]
}

test "a saved book keeps a cone whose slider stands above it" with test_tabs {
  set_time_limit(5m)
  tab = open_with_book(spare_notch_book)
  name = "70°, roughness 50, cone 52 wide"
  expect tab.texts(css(".book td"))[1..5] == [name, "5,387", "255 (2.7%)", "0%"]
  tab.click("Use {name}")
  expect tab.value("Cone") == "30" and readings(tab).cone == "52 grains wide"
}

// This was saved when the slider pushed that cone down, until there was room for just 49 grains.
const old_book = `{"entries":[{"design":{"half_widths":[5.2,5.2,6.8378654,8.475731,10.113596,11.751461,13.389327,15.027192,16.665058,18.302923,19.940788,21.578655,23.216518,24.854385,26.492249,28.130116,29.767982,31.405846,33.043713,34.681576,36.319443,37.95731,39.595173,41.23304,42.870907,44.50877,46.146637,47.7845,48.2,48.2,48.2],"roughness":0.5,"cone":{"base":{"x":0,"y":63},"radius":30}},"slope":70,"held":5465,"old_grains":222,"stagnant_percent":0}]}`

test "an older book keeps its cone, and Use gives that very one" with test_tabs {
  set_time_limit(5m)
  tab = open_with_book(old_book)
  name = "70°, roughness 50, cone 49 wide"
  expect tab.texts(css(".book td"))[1..5] == [name, "5,465", "222 (2.3%)", "0%"]
  expect widths_at(tab, [5]) == [10]
  tab.click("Use {name}")
  expect tab.value("Cone") == "30" and cone_width(tab) == 49
  expect widths_at(tab, [26, 10, 30]) == [49, 20, 49]
  expect tab.count(css(`.book tr[aria-current="true"]`)) == 1
}
