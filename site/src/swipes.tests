// A finger that scrolls the page changes nothing, whatever it starts on.
import test_tabs { BrowserTab, css, open_tab }
import ./test_helpers/on_screen { effect }
import ./test_helpers/opening { open_phone }

with test_tabs

const heat_slider = "Temperature at Delhi, slider"

// Swipes 200 pixels up from the middle of the target.
fn swipe(tab: BrowserTab, target: Str) {
  box = tab.bounding_box(target)
  (x, y) = (box.width / 2.0, box.height / 2.0)
  tab.finger_down(target, x, y)
  before = tab.bounding_box(css("html")).y
  tab.finger_move(target, x, y - 200.0)
  tab.finger_up()
  expect tab.bounding_box(css("html")).y < before - 100.0
}

test "a swipe from a slider leaves its figure alone" {
  tab = open_phone()
  swipe(tab, each(heat_slider, "Distance, slider"))
  expect (tab.value("Temperature at Delhi"), tab.value("Distance")) == ("44", "2230")
  expect (tab.value(heat_slider), tab.value("Distance, slider")) == ("44", "2230")
  expect effect(tab)[0] == "DEL → TRV 155 seats, 7 kg of cargo"
  expect tab.is_disabled("Undo on the route")
}

test "a tap or a sideways drag still sets a slider, as one step" {
  (tab, is_drag) = (open_phone(), each(false, true))
  box = tab.bounding_box(heat_slider)
  (middle, y) = (box.width / 2.0, box.height / 2.0)
  tab.finger_down(heat_slider, if is_drag { box.width * 0.86 } else { middle }, y)
  if is_drag { tab.finger_move(heat_slider, middle, y) }

  // The answer follows the finger.
  expect effect(tab)[0] == "DEL → TRV 180 seats, 2,712 kg of cargo"
  tab.finger_up()
  tab.tap("Undo on the route")
  expect tab.value(heat_slider) == "44" and tab.is_disabled("Undo on the route")
  tab.tap("Redo on the route")
  tab.reload()
  expect tab.value("Temperature at Delhi") == "25"
}

// All that a finger can set a figure on without lifting.
const draggables: List<Text> = [
  heat_slider,
  "Temperature at Thiruvananthapuram, slider",
  "Distance, slider",
  "Wind on the way out, slider",
  css(".plot"),
]

type Before = first_visit | between_steps | undone | unread

test "no swipe changes what the page shows or has saved, or what Undo and Redo will do" {
  set_time_limit(2m)
  (tab, before) = (open_phone(), Before.all[each(0..Before.all.size)])
  match before {
    :first_visit => {}
    :between_steps => {
      tab.type("Temperature at Delhi", "45.75")
      tab.type("Distance", "2,235")
    }
    :undone => {
      tab.type("Distance", "2500")
      tab.tap("Undo on the route")
    }
    :unread => {
      tab.store(:local, "route", "[1, 2")
      tab.reload()
    }
  }

  (shown, stored) = (tab.screen(), tab.stored(:local, "route"))
  for target in draggables {
    swipe(tab, target)
    expect (target, tab.stored(:local, "route")) == (target, stored) and tab.screen() == shown
  }

  if before is :between_steps | :undone {
    tab.click(if before == :undone { "Redo on the route" } else { "Undo on the route" })
    expect tab.value("Distance") == if before == :undone { "2500" } else { "2230" }
  }
}

test "nor does one end another tab's Undo" {
  set_time_limit(2m)
  (tab, other) = (open_phone(), open_tab("/"))
  other.type("Distance", "2500")
  for target in draggables {
    swipe(tab, target)
    expect (target, other.is_enabled("Undo on the route")) == (target, true)
  }
}
