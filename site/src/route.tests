test "a new airport brings its own figures and distance, and leaves the rest alone" {
  var route = Route.between(:delhi, :kochi, -40)
  route.text(:temperature(:home)) = "47"
  route.choose(:away, :mumbai)
  expect fields.map(field => route.number(field)) == [1140, -40, 47, 237, 230, 34, 11, 440]
}

test "turning the route round keeps each airport's figures, and reverses the wind" {
  var route = Route.between(:delhi, :mumbai, -40)
  route.text(:distance) = "1200"
  route.turn_round()
  expect (route.home.airport, route.away.airport) == (:mumbai, :delhi)
  expect fields.map(field => route.number(field)) == [1200, 40, 34, 11, 440, 44, 237, 230]
}
