import ./sheet { sarus }
import ./test_helpers/sample_aircraft { sarus_with }

const to_mumbai = Route.between(:delhi, :mumbai, -40)

test "each direction has its own wind, runway and diversion" {
  :estimated(out, back) = study(sarus, to_mumbai) else panic("there's no estimate")
  (delhi, mumbai) =
    (Runway { temperature: 44, elevation: 237 }, Runway { temperature: 34, elevation: 11 })
  expect out.flight == Flight { distance: 1140, tailwind: -40, diversion: 440, runway: delhi }
  expect back.flight == Flight { distance: 1140, tailwind: 40, diversion: 230, runway: mumbai }
  expect (out.from, out.to, back.from, back.to) == (:delhi, :mumbai, :mumbai, :delhi)
}

test "every field that's wrong gets a warning, and neither direction is estimated" {
  var route = copy to_mumbai
  route.wind = ""
  route.away.temperature = "51"
  expect study(sarus, route) == :not_covered([
    :unreadable(:wind),
    :outside(:temperature(:away), Amount.whole(51), Span { low: 0, high: 50 }),
  ])
}

test "it's the typed temperature that has to be inside the table, at either end of either" {
  (sheet, end) = (sarus_with(it => it.runway[0].temperature = -10).sheet, each(End.home, :away))
  var route = copy to_mumbai
  for (typed, planned) in [
    ("-10.00", -10), ("-9.99", -9), ("-0.4", 0), ("49.01", 50), ("50.0", 50),
  ] {
    route.stop(end).temperature = typed
    :estimated(out, back) = study(sheet, route) else panic("{typed} has no estimate")
    expect (if end == :home { out } else { back }).runway.temperature == planned
  }

  for typed in ["-10.01", "-10.99", "50.01", "50.4"] {
    route.stop(end).temperature = typed
    expect study(sheet, route) is :not_covered([:outside(:temperature(_), _, _)])
  }
}

test "a faulty sheet gives no estimate" {
  expect study(Sheet { ..sarus, seats: 0 }, to_mumbai) == :faulty_sheet([:out_of_range(:seats)])
}
