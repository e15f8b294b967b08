import test_tabs { BrowserTab, css, open_tab }
import ./flight { Flight }
import ./model { from_delhi, to_delhi, worked }
import ./test_helpers/on_screen { are_near }
import ./test_helpers/opening { open_phone }

with test_tabs

// The points of a line, in kilometres and kilograms. The axes reach 6,000 km and 23,200 kg.
fn points_of(tab: BrowserTab, selector: Str) -> List<(F64, F64)> {
  text = tab.attribute(css(selector), "points") else panic("the line has no points")
  text.split(' ').list().map(pair => {
    (x, some(y)) = pair.cut(',') else panic("a point has two parts")
    (60.0 * (x.to_float() else panic("x")), 232.0 * (100.0 - (y.to_float() else panic("y"))))
  })
}

fn payload_on(line: [(F64, F64)], distance: F64) -> F64 {
  after = line.find_where(point => point.0 >= distance) else panic("the line ends too soon")
  (left, right) = (line[after - 1], line[after])
  left.1 + (right.1 - left.1) * (distance - left.0) / (right.0 - left.0)
}

fn passes_through(tab: BrowserTab, selector: Str, flight: Flight) -> Bool {
  drawn = payload_on(points_of(tab, selector), F64(flight.distance))
  (drawn - F64(worked(flight).payload)).abs() < 60.0
}

test "each line is drawn from its own conditions" {
  tab = open_tab("/")
  expect passes_through(tab, ".band[data-limit=takeoff] polyline", from_delhi)
  expect passes_through(tab, ".band[data-limit=tanks] polyline", Flight {
    ..from_delhi,
    distance: 4300,
  })

  expect passes_through(tab, "polyline.other", Flight { ..to_delhi, distance: 4300 })
  ideal = Flight { ..from_delhi, distance: 3000, tailwind: 0, runway: none }
  expect passes_through(tab, "polyline.ideal", ideal)
  expect tab.texts(css(".band-key")) == ["Zero-fuel weight", "Takeoff weight", "Tank capacity"]
}

test "the lines follow the conditions, and the direction that's chosen" {
  tab = open_tab("/")
  tab.type("Wind on the way out", "40")
  helped = Flight { ..from_delhi, tailwind: 40 }
  expect passes_through(tab, ".band[data-limit=takeoff] polyline", helped)
  tab.click(css("button", text: "TRV → DEL"))
  expect passes_through(tab, "polyline.other", helped)
  expect tab.texts(css(".marker b")) == ["TRV → DEL"]
    and tab.texts(css(".other-key")) == ["DEL → TRV"]
}

test "the route's dot and the full cabin's line are where the axes say" {
  tab = open_tab("/")
  payload = worked(from_delhi).payload
  expect are_near(tab.texts(css(".marker span")), [payload])
  (plot, dot) = (tab.bounding_box(css(".plot")), tab.bounding_box(css(".marker.featured")))
  kilograms = 23_200.0 / plot.height
  expect ((dot.x + dot.width / 2.0 - plot.x) / plot.width * 6000.0 - 2230.0).abs() < 15.0
  expect ((plot.y + plot.height - dot.y - dot.height / 2.0) * kilograms - F64(payload)).abs()
    < 150.0
  cabin = tab.bounding_box(css(".full-cabin"))
  expect ((plot.y + plot.height - cabin.y) * kilograms - 17_100.0).abs() < 150.0
}

test "dragging sets the distance, stays inside the table, and stops when it's let go" {
  tab = open_tab("/")
  tab.resize(1366, 1100)
  width = tab.bounding_box(css(".plot")).width
  tab.point_at(css(".plot"), width / 2.0, 50.0)
  expect tab.value("Distance") == "2230"
  tab.pointer_down()
  expect tab.value("Distance") == "3000"
  tab.point_at(css(".plot"), 1.0, 50.0)
  expect tab.value("Distance") == "200"
  tab.pointer_up()
  tab.point_at(css(".plot"), width / 2.0, 50.0)
  expect tab.value("Distance") == "200"
}

test "the route's upright line keeps off the name of its band, on a phone and on a desk" {
  (tab, label) = (open_phone(), css(".band-label[data-limit=takeoff] span"))
  tab.resize(each(390, 1366), 800)
  for distance in ["2230", "600", "900", "2000", "3600"] {
    tab.type("Distance", distance)
    (name, line) = (tab.bounding_box(label), tab.bounding_box(css(".plot .route")).x)
    expect tab.texts(label) == ["Takeoff weight"] and not tab.overflows_horizontally(label)

    // They may touch, since the name's box has padding.
    expect name.x + name.width < line + 0.5 or line - 0.5 < name.x
  }
}

test "scrolling past the diagram with a finger leaves the distance alone" {
  tab = open_phone()
  tab.finger_down(css(".plot"), 200.0, 200.0)
  tab.finger_move(css(".plot"), 200.0, 100.0)
  tab.finger_up()
  expect tab.value("Distance") == "2230"
}

test "so does scrolling past it with two fingers" {
  tab = open_phone()
  tab.finger_down(css(".plot"), 50.0, 200.0)
  tab.finger_down(css(".plot"), 150.0, 200.0, finger: 2)
  tab.finger_move(css(".plot"), 50.0, 100.0)
  tab.finger_move(css(".plot"), 150.0, 100.0, finger: 2)
  tab.finger_up()
  tab.finger_up(finger: 2)
  expect tab.value("Distance") == "2230"
}

type Gesture = scroll | spread | interrupted

test "only a tap or a drag changes the route, however many fingers are on the diagram" {
  (tab, fingers, gesture) = (open_phone(), each(2, 3), each(Gesture.scroll, :spread, :interrupted))
  for finger in 1..=fingers {
    tab.finger_down(css(".plot"), 60.0 + 40.0 * F64(finger), 200.0, finger: finger)
  }

  for finger in 1..=fingers {
    (x, y) = match gesture {
      :scroll => (60.0 + 40.0 * F64(finger), 100.0)
      :spread => (120.0 * F64(finger) - 100.0, 200.0)
      :interrupted => break
    }

    tab.finger_move(css(".plot"), x, y, finger: finger)
  }

  if gesture == :interrupted {
    tab.cancel_touch()
  } else {
    for finger in 1..=fingers { tab.finger_up(finger: finger) }
  }

  expect tab.value("Distance") == "2230" and tab.is_disabled("Undo on the route")
}

test "a finger's drag sets the distance, and so does the next one" {
  tab = open_phone()
  width = tab.bounding_box(css(".plot")).width
  for (share, distance) in [(0.5, "3000"), (0.25, "1500")] {
    tab.finger_down(css(".plot"), width * 0.75, 200.0)
    tab.finger_move(css(".plot"), width * share, 200.0)
    tab.finger_up()
    expect tab.value("Distance") == distance
  }
}
