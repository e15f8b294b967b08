import ./sheet { sarus }

const to_mumbai = Route.between(:delhi, :mumbai, -40)

test "each direction has its own wind, runway and diversion" {
  :estimated(out, back) = study(sarus, to_mumbai) else panic("there's no estimate")
  (delhi, mumbai) =
    (Runway { temperature: 44, elevation: 237 }, Runway { temperature: 34, elevation: 11 })
  expect out.flight == Flight { distance: 1140, tailwind: -40, diversion: 440, runway: delhi }
  expect back.flight == Flight { distance: 1140, tailwind: 40, diversion: 230, runway: mumbai }
  expect (out.from, out.to, back.from, back.to) == (:delhi, :mumbai, :mumbai, :delhi)
}

test "every field that's wrong gets a warning, and neither direction is estimated" {
  var route = copy to_mumbai
  route.wind = ""
  route.away.temperature = "51"
  expect study(sarus, route) == :not_covered([
    :unreadable(:wind),
    :outside(:temperature(:away), 51, Span { low: 0, high: 50 }),
  ])
}

test "a faulty sheet gives no estimate" {
  expect study(Sheet { ..sarus, seats: 0 }, to_mumbai) == :faulty_sheet([:out_of_range(:seats)])
}
