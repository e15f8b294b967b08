// The route as the planner has typed it. It's kept as text, so that a half-typed number is never
// mistaken for the one that was there before.
import json { Json }
import ./airports { Airport }
import ./flight { Condition }
import ./numbers { Amount, whole_number }
import ./temperature { Temperature }

// The flight out leaves from home, and the flight back leaves from away.
pub type End = home | away

pub fn End.other(self) -> End {
  if self == :home { :away } else { :home }
}

// `diversion` is for flights that arrive here.
pub data Stop { airport: Airport, temperature: Text, elevation: Text, diversion: Text }

// `wind` is the tailwind on the way out.
pub data Route { home: Stop, away: Stop, distance: Text, wind: Text }

pub Route is Json

pub type Field = distance | wind | temperature(End) | elevation(End) | diversion(End)

pub const fields: List<Field> = [
  :distance, :wind,
  :temperature(:home), :elevation(:home), :diversion(:home),
  :temperature(:away), :elevation(:away), :diversion(:away),
]

pub table condition_of(field: Field) -> Condition {
  :distance       => :distance
  :wind           => :wind
  :temperature(_) => :temperature
  :elevation(_)   => :elevation
  :diversion(_)   => :diversion
}

fn Stop.usual(airport: Airport) -> Stop {
  Stop {
    airport,
    temperature: "{airport.summer}",
    elevation: "{airport.elevation}",
    diversion: "{airports.distance(airport, airports.alternate(airport))}",
  }
}

pub fn Route.between(home: Airport, away: Airport, wind: Int) -> Route {
  Route {
    home: Stop.usual(home),
    away: Stop.usual(away),
    distance: "{airports.distance(home, away)}",
    wind: "{wind}",
  }
}

pub fn Route.stop(self, end: End) -> edit Stop {
  if end == :home { @home } else { @away }
}

// The name of the direction that starts at one end.
pub fn Route.direction(self, start: End) -> Text {
  "{@stop(start).airport.code} → {@stop(start.other()).airport.code}"
}

pub fn Route.text(self, field: Field) -> edit Text {
  match field {
    :distance => @distance
    :wind => @wind
    :temperature(end) => @stop(end).temperature
    :elevation(end) => @stop(end).elevation
    :diversion(end) => @stop(end).diversion
  }
}

pub fn Route.temperature(self, end: End) -> Temperature? {
  Temperature.read(@stop(end).temperature)
}

// The whole number that a field is planned as.
pub fn Route.number(self, field: Field) -> Int? {
  if field is :temperature(end) { @temperature(end)?.planned() } else { whole_number(@text(field)) }
}

// A field's figure as it was typed, before any rounding.
pub fn Route.amount(self, field: Field) -> Amount? {
  claim (result is none) == (@number(field) is none)
  claim if result is some(amount) {
    if field is :temperature(end) {
      @temperature(end)?.hundredths == amount.hundredths
        and @temperature(end)?.places == amount.places
    } else {
      @number(field) is some(whole) and amount.hundredths == 100 * whole and amount.places == 0
    }
  }

  if field is :temperature(end) { return @temperature(end)?.amount() }
  Amount.whole(try whole_number(@text(field)))
}

// A new airport brings its own figures and distance. The one at the other end can't be chosen.
pub fn Route.choose(edit self, end: End, airport: Airport) {
  // The keys choose each airport that they pass, so no choice may touch the other end or the wind.
  claim if end == :home { @away == old @away } else { @home == old @home }
  claim @wind == old @wind
  claim @stop(end).airport == airport or @stop(end.other()).airport == airport

  if airport == @home.airport or airport == @away.airport { return }

  @stop(end) = Stop.usual(airport)
  @distance = "{airports.distance(@home.airport, @away.airport)}"
}

// Each airport keeps what was typed for it, and the wind keeps blowing the same way.
pub fn Route.turn_round(edit self) {
  (@home, @away) = (@away, @home)
  if @number(:wind) is some(wind) and 0.checked_sub(wind) is some(opposite) { @wind = "{opposite}" }
}
