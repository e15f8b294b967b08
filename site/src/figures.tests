// No claim says what a view draws. So these type in a whole route, with no two entries alike, and
// compare all that the page then shows with the model.
import json
import test_tabs { BrowserTab, css, open_tab }
import ./curve { Point }
import ./flight { Flight, Runway }
import ./limits { Limit }
import ./model { at_temperature, fuel_list, journey, nearest, spare, try_to_work, worked }
import ./sheet { Sheet, sarus }
import ./test_helpers/on_screen { are_near, first_number, seats, warnings }
import ./verdict

with test_tabs

// Its weights and times all differ from the Sarus's, so a view that used the original would be
// wrong.
const edited = Sheet {
  ..sarus,
  empty: 42_300,
  max_zero_fuel: 62_100,
  max_landing: 66_000,
  max_takeoff: 74_200,
  tanks: 16_400,
  seats: 172,
  person: 78,
  bags: 23,
  hold: 3100,
  speed: 790,
  climb_minutes: 21,
  taxi: 260,
  contingency_percent: 7,
  reserve_minutes: 45,
  longest_route: 5000,
  burn: [(40_000, 1850), (60_000, 2400), (60_100, 3000), (80_000, 3180)].map(((x, y)) => Point {
    x,
    y,
  }),
}

fn type_route(tab: BrowserTab, distance: Int) -> List<(Text, Flight)> {
  entries = [
    ("Distance", distance),
    ("Wind on the way out", 65),
    ("Temperature at Delhi", 37),
    ("Elevation of Delhi", 1320),
    ("Diversion from Delhi", 640),
    ("Temperature at Thiruvananthapuram", 12),
    ("Elevation of Thiruvananthapuram", 410),
    ("Diversion from Thiruvananthapuram", 150),
  ]
  for (label, value) in entries { tab.type(label, "{value}") }
  (hot, cool) =
    (Runway { temperature: 37, elevation: 1320 }, Runway { temperature: 12, elevation: 410 })
  [
    ("home", Flight { distance, tailwind: 65, diversion: 150, runway: hot }),
    ("away", Flight { distance, tailwind: -65, diversion: 640, runway: cool }),
  ]
}

// A narrow window shows the answer in two lines too.
fn open_narrow() -> BrowserTab {
  tab = open_tab("/")
  tab.resize(390, 800)
  tab
}

test "each direction's figures are the model's, on the original table and on an edited one" {
  set_time_limit(2m)
  (sheet, distance) = (each(sarus, edited), each(700, 2100, 3300))
  tab = open_narrow()
  tab.store(:local, "aircraft", json.encode(sheet))
  for i, (end, flight) in type_route(tab, distance) {
    leg = "[data-leg={end}]"
    (taken, cargo) = (first_number(seats(tab)[i]), first_number(tab.texts(css("{leg} .cargo"))[0]))
    payload = taken * (sheet.person + sheet.bags) + cargo
    expect seats(tab)[i]
      == "{min(sheet.seats, payload / (sheet.person + sheet.bags))} of {sheet.seats} seats"
    expect (tab.count(css("{leg} .seat.taken")), tab.count(css("{leg} .seat")))
      == (taken, sheet.seats)
    expect tab.texts(css(".effect span"))[i]
      .ends_with(" {taken} seats, {cargo.with_commas()} kg of cargo")

    // The load keeps every limit, and is within the rounding of those that are named. That can cost
    // a seat: on the edited table at 2,100 km, the model's 156th has only 4 kg of fuel to spare.
    named = Limit.all.filter(limit => tab.count(css("{leg} .binds[data-limit={limit.name}]")) == 1)
    expect Limit.all.all(limit => spare(flight, payload, limit, sheet: sheet) >= 0.0)
    expect named.all(limit => spare(flight, payload, limit, sheet: sheet) < 10.0)
    expect named.is_empty() == (taken == sheet.seats and cargo == sheet.hold)
    expect tab.texts(css("{leg} .verdict h3")) == [verdict.headline(named)]

    flown = journey(flight, payload, sheet: sheet)
    weights = [flown.takeoff, flown.landing, flown.tanks, flown.zero_fuel].map(nearest)
    expect are_near(tab.texts(css("{leg} .used")), weights)
    expect are_near(
      tab.texts(css(".amount{leg} b")),
      fuel_list(flight, sheet: sheet, payload: payload),
    )
  }
}

fn percent_in(tab: BrowserTab, selector: Str) -> F64 {
  style = tab.attribute(css(selector), "style") else panic("{selector} has no style")
  (style.cut(':').1 else "").cut('%').0.trim().to_float() else panic("“{style}” has no percent")
}

test "the captions, the advice and the diagram's scale follow an edited table" {
  tab = open_tab("/")
  tab.store(:local, "aircraft", json.encode(edited))
  due = worked(model.from_delhi, sheet: edited)
  full = 100.0 * journey(model.from_delhi, due.payload, sheet: edited).tanks / 16_400.0
  expect tab.texts(css("[data-leg=home] .key.fuel")) == ["tanks {nearest(full)}% full"]
  expect tab.has_text(css("[data-leg=home] .verdict"), "66,102 kg, which is 8,098 kg less")

  // At 750 km/h, 2,230 km takes 178 minutes and 190 km takes 15, each with 21 more.
  expect tab.texts(css(".amount[data-leg=home] small"))
    == ["3 h 19 min", "14 min", "36 min", "45 min"]
  expect tab.is_visible("A reserve of 7% of the trip's time")

  cargo = tab.texts(css("[data-leg=home] .cargo"))[0]
  expect tab.attribute(css("[data-leg=home] .bar.current"), "data-tip")
    == "44 °C: {due.passengers} seats, {cargo}"
  back = [31, 32].map(it => worked(at_temperature(model.to_delhi, it), sheet: edited).passengers)
  expect back[0] == 172 > back[1]
  expect tab.texts(css(".advice"))[1] == "Every seat is usable at 31 °C or cooler."

  // The axes reach 5,000 km, and 116% of the 19,800 kg that the wings can bear.
  expect (percent_in(tab, ".plot .route") - 100.0 * 2230.0 / 5000.0).abs() < 0.01
  expect (percent_in(tab, ".full-cabin") - 100.0 * (1.0 - 172.0 * 101.0 / 22_968.0)).abs() < 0.01
}

test "a bend in the burn table doesn't put a seat on the page that can't be flown" {
  tab = open_tab("/")
  tab.store(:local, "aircraft", json.encode(Sheet { ..sarus, burn: edited.burn }))
  tab.type("Distance", "2000")
  expect seats(tab)[0] == "152 of 180 seats"
}

test "each limit that binds is named, with its own figure" {
  tab = open_tab("/")
  expect tab.texts(css("[data-leg=away] .verdict p"))
    == ["The wings can bear 61,000 kg of aircraft and payload, however little fuel it takes."]
  tab.type("Distance", "4300")
  expect tab.texts(css("[data-leg=away] .verdict p"))
    == ["The tanks hold 15,000 kg, and any more load would need more fuel than that."]

  // At a flat 2,400 kg/h, this trip's reserves are 2,760 kg, as in plan.tests.
  flat = [Point { x: 0, y: 2400 }, Point { x: 80_000, y: 2400 }]
  tab.store(:local, "aircraft", json.encode(Sheet { ..sarus, burn: flat, max_landing: 63_760 }))
  tab.type("Distance", "2255")
  tab.type("Wind on the way out", "0")
  tab.type("Diversion from Delhi", "205")
  expect tab.texts(css("[data-leg=away] .verdict h3"))
    == ["Limited by landing weight and zero-fuel weight"]
}

test "a flight that can't fly empty names all that it breaks, and has no load anywhere" {
  tab = open_narrow()
  tab.type("Distance", "5000")
  tab.type("Elevation of Delhi", "2000")
  high = Flight {
    ..model.from_delhi,
    distance: 5000,
    runway: Runway { temperature: 44, elevation: 2000 },
  }

  expect Limit.all.filter(limit => spare(high, 0, limit) < 0.0) == [:takeoff, :tanks]
  expect tab.has_text(
    css("[data-leg=home] .grounded"),
    "over its takeoff weight and tank capacity, and",
  )
  expect tab.texts(css(".effect small"))[0] == "Limited by takeoff weight and tank capacity"
  expect try_to_work(at_temperature(high, 0)) is none
  expect tab.count(css("[data-leg=home] :is(.seats, .gauge, .bar .people), .marker.featured")) == 0
}

test "each entry that's outside the table gets its own warning, and no estimate" {
  (label, typed, warning) = each(
    ("Distance", "199", "199 km, but the table covers 200 to 6,000 km."),
    ("Distance", "6001", "6,001 km, but the table covers 200 to 6,000 km."),
    ("Wind on the way out", "-201", "−201 km/h, but the table covers −200 to 200 km/h."),
    ("Temperature at Thiruvananthapuram", "-1", "−1 °C, but the table covers 0 to 50 °C."),
    ("Elevation of Delhi", "-1", "−1 m, but the table covers 0 to 2,000 m."),
    ("Diversion from Delhi", "1501", "1,501 km, but the table covers 0 to 1,500 km."),
    ("Diversion from Thiruvananthapuram", "-1", "−1 km, but the table covers 0 to 1,500 km."),
  )
  tab = open_narrow()
  tab.type(label, typed)
  expect warnings(tab) == ["{label} is {warning}"]
  expect tab.texts(css(".effect small")) == warnings(tab)
  expect tab.count(css(".results > *")) == 1 and tab.count(css(".effect span")) == 0
}
