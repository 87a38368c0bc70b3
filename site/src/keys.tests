// The keys can do all that a mouse can.
import shading { vec2 }
import test_tabs { css, wait }
import ./helpers/driving { open_village, skip, tap, tap_by_keys }
import ./helpers/looking { color_at, is_dark, is_orange, wing_of }
import ./page/words
import ./world/helpers { old_tree }
import ./world/village
import ./world/world { World }

with test_tabs

test "the keys go from owner to owner, and open the help" {
  set_time_limit(15m)
  tab = open_village(is_drawn: true)
  tab.set_gpu_drawing(false)
  tab.press("o")
  tab.press("o")
  expect tab.texts(css(".standing")) == ["owner of the lane tree"]

  tab.press("escape")
  tab.press("?")
  expect tab.texts(css("h2")) == ["How it works"]
  expect tab.texts(css("dialog strong"))[3..]
    == ["Take a string down", "Go back", "Try another way"]
  tab.click("Back to the village")
  expect tab.count(css("h2")) == 0
}

test "the keys alone can hang a string at a chosen place, and watch a wanderer" {
  set_time_limit(15m)
  tab = open_village(is_drawn: true)
  tab.press("p")
  tab.set_gpu_drawing(false)
  tap_by_keys(tab, vec2(120, 42))
  skip(tab, 1s)
  expect is_orange(color_at(tab, vec2(116.7, 43.3)))
  expect tab.count(css(".crosshair")) == 1
  tab.press("escape")
  expect tab.count(css(".crosshair")) == 0

  tab.set_gpu_drawing(false)
  tap_by_keys(tab, wing_of(World(1).birds[10].body.at))
  expect tab.texts(css("h2")) == [words.name_of(10)]
}

test "wherever it is, a tap by the keys does what one by the mouse does" {
  set_time_limit(15m)
  places = [vec2(4, 50), vec2(196, 75), vec2(100, 5), vec2(28, 95), vec2(152, 55), vec2(96, 100)]
  [by_mouse, by_keys] = [false, true].map(uses_keys => {
    tab = open_village(is_drawn: true)
    tab.press("p")
    tab.set_gpu_drawing(false)
    places.map(at => {
      if uses_keys { tap_by_keys(tab, at) } else { tap(tab, at) }
      seen = tab.texts(css(".census li, .card-of-bird h2"))
      tab.press("escape")
      seen
    })
  })[..] else panic("there are two")

  expect by_keys == by_mouse
}

test "everything that has a tip can take the focus" {
  set_time_limit(15m)
  tab = open_village(is_drawn: true)
  expect tab.count(css("[data-tip]"))
    == tab.count(css(`button[data-tip], [data-tip][tabindex="0"]`))
}

test "the view and the shortcuts answer the keys at each stop of Tab" {
  // This takes about three minutes, since it draws two frames at every stop.
  set_time_limit(30m)
  tab = open_village(is_drawn: true)
  tab.press("p")
  tab.press("o")
  trunk = village.plots[old_tree].foot - vec2(0, 1.5)
  for _ in 0..tab.count(css(`button, [tabindex="0"]`)) {
    tab.set_gpu_drawing(false)
    tab.press("tab")
    watched = tab.texts(css("h2"))
    tab.press("o")
    expect tab.texts(css("h2")) != watched

    for (key, is_in_place) in [("+", false), ("0", true)] {
      tab.set_gpu_drawing(false)
      for _ in 0..4 { tab.press(key) }
      tab.set_gpu_drawing(true)
      wait(20ms)
      expect is_dark(color_at(tab, trunk)) == is_in_place
    }
  }
}
