import ./route { fields }
import ./sheet { sarus }
import ./test_helpers/sample_days { ten_days }

fn south() -> Route { Route.between(:delhi, :trivandrum, -40) }
fn to_mumbai() -> Route { Route.between(:delhi, :mumbai, -40) }
fn ten() -> Season { no_season.with_list(ten_days, south()) }

const southern = Pair { first: :delhi, second: :trivandrum }

fn obstacles(sheet: Sheet, route: Route, season: Season) -> List<Obstacle> {
  :blocked(found) = outlook(sheet, route, season) else return []
  found
}

test "days keep their airports until the list is emptied, or they're used for another route" {
  expect ten().airports == southern
  expect ten().with_list("2026-05-07 40 32 0", to_mumbai()).airports == southern
  expect ten().used_for(to_mumbai()).airports == Pair { first: :delhi, second: :mumbai }

  emptied = ten().with_list(each("", "\n", "Date Delhi Trivandrum Wind\n"), south())
  expect outlook(sarus, to_mumbai(), emptied) == :no_days
  expect emptied.with_list(ten_days, to_mumbai()).airports == Pair.of(to_mumbai())
}

test "the share is a whole percentage from 50 to 100" {
  expect ["50", " 85 ", "100"].all(typed => read_share(typed) is not none)
  share = each("49", "101", "85.5", "", "-85", "most")
  expect obstacles(sarus, south(), Season { ..ten(), share }) == [:wrong_share]
}

test "a wrong field of the route stops the figures, unless it's the route's own weather" {
  (field, typed) = (fields[each(0..8)], each("", "9999"))
  var route = south()
  route.text(field) = typed
  if field is :wind | :temperature(_) {
    expect outlook(sarus, route, ten()) == outlook(sarus, south(), ten())
    expect outlook(sarus, route, ten()) is :figured(_)
  } else {
    :not_covered(warnings) = study.study(sarus, route) else panic("Route study has no warning")
    expect obstacles(sarus, route, ten()) == [:in_route(warnings[0])]
  }
}

test "every reason is given at once" {
  season = Season { ..ten().with_list("{ten_days}\n2026-05-07 40 32", south()), share: "49" }
  expect obstacles(Sheet { ..sarus, seats: 0 }, to_mumbai(), season) == [
    :other_airports(southern),
    :wrong_share,
    :in_sheet(:out_of_range(:seats)),
    :in_list(:in_line(12, :wrong_count(3))),
  ]
}

test "a saved season reads back, but not if its days have lost their airports" (
  list: Text,
  share: Text,
) {
  season = Season { ..no_season.with_list(list, south()), share }
  expect json.try_decode<Season>(json.encode(season)) == season
  expect json.try_decode<Season>(`{"list":"2026-05-07 40 32 0","share":"85"}`) is none
}
