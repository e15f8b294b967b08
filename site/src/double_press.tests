// The second half of a double click never works on what the first half has put under the pointer.
import test_tabs { BrowserTab, css, open_tab, wait }
import ./test_helpers/on_screen { cargo, seats }
import ./test_helpers/opening { open_five_days }
import ./test_helpers/saves { saved_route }

with test_tabs

const bar = css("[data-direction='DEL → TRV'] [data-tip^='2026-05-02']")

fn distance_and_heat(tab: BrowserTab) -> (Text, Text) {
  (tab.value("Distance"), tab.value("Temperature at Delhi"))
}

test "a double click on a date opens that day, as one step of Undo" {
  tab = open_five_days()
  tab.resize(1280, 900)
  tab.scroll_by(css("html"), 0.0, 10_000.0)
  date = tab.bounding_box("2026-05-03")
  tab.point_at("2026-05-03", date.width - 6.0, date.height / 2.0)
  tab.double_click("2026-05-03")
  expect distance_and_heat(tab) == ("2230", "45.75")
  expect (seats(tab)[0], cargo(tab)[0]) == ("144 of 180 seats", "74")
  tab.click("Undo on the route")
  expect distance_and_heat(tab) == ("2230", "44") and tab.is_disabled("Undo on the route")
}

test "so does a double click on a bar" {
  tab = open_five_days()
  tab.resize(1280, 900)
  tab.scroll_by(css("html"), 0.0, tab.bounding_box(bar).y - 600.0)
  tab.double_click(bar)
  expect distance_and_heat(tab) == ("2230", "43.6")
  expect (seats(tab)[0], cargo(tab)[0]) == ("155 of 180 seats", "7")
}

// Presses the middle of the target, and then whatever is at that place in the window.
fn press_twice(tab: BrowserTab, target: Str, is_finger: Bool) {
  box = tab.bounding_box(target)
  for _ in 0..2 {
    (x, y) = (box.x + box.width / 2.0, box.y + box.height / 2.0 - tab.bounding_box(css("html")).y)
    if is_finger {
      tab.finger_down(css("html"), x, y)
      tab.finger_up()
    } else {
      tab.point_at(css("html"), x, y)
      tab.pointer_down()
      tab.pointer_up()
    }

    wait(200ms)
  }
}

// In a narrow window the route's form comes up under the pointer, with its sliders and fields.
test "two presses on a day do what one does, wherever it is in the window" {
  set_time_limit(3m)
  (tab, target) = (open_five_days(), each(bar, "2026-05-02"))
  (width, is_finger) = each((390, true), (900, true), (1280, false))
  tab.resize(width, 1000)
  tab.click(target)
  picked = saved_route(tab)
  for height in 100..1000 by 70 {
    wait(1s)
    tab.click("Undo on the route")
    expect (height, tab.is_disabled("Undo on the route")) == (height, true)
    tab.click("Season")
    tab.scroll_by(css("html"), 0.0, tab.bounding_box(target).y - F64(height) + 80.0)
    press_twice(tab, target, is_finger)
    expect (height, saved_route(tab)) == (height, picked)
    expect (height, tab.count(css("aside :focus"))) == (height, 0) and tab.is_visible(css(".plot"))
  }
}

test "two presses on a toast's button leave the diagram that's under it alone" {
  (tab, button, is_finger) = (open_tab("/"), "Bring it back", each(false, true))
  tab.resize(1280, 900)
  tab.type("Distance", "2500")
  tab.click("Delhi heat")
  wait(1s)
  expect tab.bounding_box(button).overlaps(tab.bounding_box(css(".plot")))
  press_twice(tab, button, is_finger)
  expect tab.value("Distance") == "2500"
}

test "a separate click on the diagram still sets the distance, later or somewhere else" {
  tab = open_five_days()
  tab.resize(1280, 900)
  tab.scroll_by(css("html"), 0.0, tab.bounding_box(bar).y - 600.0)
  tab.click(bar)
  is_later = each(true, false)
  if is_later {
    wait(600ms)
  } else {
    tab.point_at(css(".plot"), tab.bounding_box(css(".plot")).width * 0.75, 50.0)
  }

  tab.pointer_down()
  tab.pointer_up()
  expect tab.value("Distance") == if is_later { "1750" } else { "4500" }
}
