import test_tabs { becomes_true, css, wait }
import ./gestures { point_at }
import ./looking { color_at, open_mill, open_undrawn, watch_for }
import ./reading { figures, readings }

with test_tabs

test "the miller scratches his head at stagnant grain, and cheers when it all moves" {
  set_time_limit(12m)
  tab = open_mill()
  apron = color_at(tab, 79, 162)
  expect apron.r > 170 and apron.b > 130 and color_at(tab, 95, 137).r < 80
  expect tab.texts(css(".remark")) == ["Now, let's see which grain comes out first."]
  tab.click("Fast")
  watch_for(tab, 4s)
  expect tab.texts(css(".remark")) == [
    "There's red wheat from delivery 1 stuck in there! Would steeper walls shift it, or a cone?",
  ]
  expect color_at(tab, 94, 140).r > 120 and color_at(tab, 94.5, 127).r < 80
  tab.type("Hopper", "58")
  tab.type("Roughness", "0")
  watch_for(tab, 6s)
  expect tab.texts(css(".remark")) == ["It's all on the move. No more stale corners!"]
  expect looking.colors_along(tab, vec2(88, 128), vec2(98, 128), 11).any(color => color.x > 150)
}

test "the lever and the gate go forward when the outlet is shut" {
  set_time_limit(12m)
  tab = open_mill()
  expect color_at(tab, 69.5, 138).r > 120 and color_at(tab, 17, 137.8).r > 120
  tab.click("Shut the outlet")
  watch_for(tab, 500ms)
  expect color_at(tab, 69.5, 138).r < 80 and color_at(tab, -3, 137.8).r > 120
  expect tab.texts(css(".remark")) == ["Nothing will move until I open the outlet."]
}

test "the miller says that the outlet is dry two seconds after it's opened, with the ledger's count" {
  set_time_limit(5m)
  tab = open_undrawn()
  tab.type("Hopper", "5")
  for control in ["Start again, empty", "Deliver oats", "Fast"] { tab.click(control) }
  wait(4s)
  tab.click("Open the outlet")
  wait(6s)
  tab.click("Steady")
  in_bin = figures(tab).in_bin.with_commas()
  expect figures(tab).stagnant == "–"

  // Each time falls differently among the ledger's updates.
  for shut_for in [300ms, 400ms, 500ms] {
    tab.click("Shut the outlet")
    expect tab.texts(css(".remark")) == ["Nothing will move until I open the outlet."]
    wait(shut_for)
    tab.click("Open the outlet")
    wait(1900ms)
    expect tab.texts(css(".remark")) == ["Now, let's see which grain comes out first."]
    wait(100ms)
    expect tab.texts(css(".remark")) == [
      "The outlet's run dry, with {in_bin} grains left behind. Would steeper walls shift it, or a cone?",
    ]
  }
}

test "walls that have room are built at one step of the slider, and the miller doesn't blame them" {
  set_time_limit(5m)
  tab = open_undrawn()
  tab.click("Shut the outlet")
  point_at(tab, 48, 25)
  tab.pointer_down()
  for y in [F32(25), 0] { point_at(tab, 0, y) }
  tab.pointer_up()
  tab.click("Start again, full")
  wait(500ms)
  for (slope, words) in [
    (45, "Nothing will move until I open the outlet."),
    (70, "It's too full for those walls. They'll follow as it drains."),
  ] {
    tab.type("Hopper", "{slope}")
    wait(5s)
    expect tab.texts(css(".remark")) == [words]
    expect figures(tab).counts() == (11_747, 11_747, 0)
  }
}

test "the miller blames the walls while only the cone waits, until it's taken out" {
  set_time_limit(5m)
  tab = open_undrawn()
  for control in ["Shut the outlet", "Start again, full", "Deliver oats"] { tab.click(control) }
  expect becomes_true(20s, () => figures(tab).in_bin == 13_354)
  for (notch, reading, words) in [
    (30, "60 grains wide", "It's too full for those walls. They'll follow as it drains."),
    (0, "none", "Nothing will move until I open the outlet."),
  ] {
    tab.type("Cone", "{notch}")
    wait(3s)
    expect readings(tab).cone == reading and tab.texts(css(".remark")) == [words]
  }
}
