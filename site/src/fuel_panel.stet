// The fuel for each direction, part by part.
import fields
import extra/data_table
import ./fuel { times, to_carry_fuel }
import ./study { Leg }
import ./words { kg }

table Part      | label: Str {
  taxi          | "Taxi"
  trip          | "Trip"
  carrying      | "Fuel burned to carry fuel"
  contingency   | "Contingency"
  diversion     | "Diversion"
  final_reserve | "Final reserve"
  total         | "Total to load"
}

data Line { part: Part }
Line is fields.Fields

pub view FuelPanel(out: Leg, back: Leg) {
  live columns = [
    data_table.column("part", "Fuel", sortable: false, cell_class: "wrap"),
    data_table.column("out", out.name(), numeric: true, has_data: false),
    data_table.column("back", back.name(), numeric: true, has_data: false),
  ]
  live lines =
    data_table.table(Part.all.map(part => Line { part }), line => line.part.name, @columns)

  <section class="panel fuel">
    <header>
      <hgroup>
        <h2>"The fuel"</h2>
        <p>"Reserves go on first, and are never traded for payload."</p>
      </hgroup>
    </header>
    <data_table.Table table={@lines} label="Fuel for each direction" cards={false}>
      view cell(line, field) {
        match field {
          "out" => <Amount leg={out} part={line.part}/>
          "back" => <Amount leg={back} part={line.part}/>
          else => <span class="part" data-part={line.part}>
            {line.part.label} <small>{purpose(line.part, out)}</small>
          </span>
        }
      }
    </data_table.Table>
  </section>
}

view Amount(leg: Leg, part: Part) {
  <span class="amount" data-part={part} data-leg={leg.start}>
    if weight(part, leg) is some(kilograms) {
      <b>{kg(kilograms)}</b>
      if seconds(part, leg) is some(time) { <small>{words.duration(time)}</small> }
    } else {
      <b>"–"</b>
    }
  </span>
}

fn weight(part: Part, leg: Leg) -> Int? {
  :flies(made) = leg.outcome else return none
  match part {
    :taxi => made.fuel.taxi
    :trip => made.fuel.trip
    :carrying => to_carry_fuel(leg.aircraft, times(leg.aircraft, leg.flight), made.payload)
    :contingency => made.fuel.contingency
    :diversion => made.fuel.diversion
    :final_reserve => made.fuel.final_reserve
    :total => made.fuel.total()
  }
}

fn seconds(part: Part, leg: Leg) -> Int? {
  flown = times(leg.aircraft, leg.flight)
  match part {
    :trip => flown.trip
    :contingency => flown.contingency
    :diversion => flown.diversion
    :final_reserve => flown.final_reserve
    :taxi | :carrying | :total => none
  }
}

fn purpose(part: Part, leg: Leg) -> Text {
  match part {
    :taxi => "Gone before takeoff"
    :trip => "From takeoff to landing"
    :carrying => "Counted in the trip"
    :contingency => "A reserve of {leg.aircraft.sheet.contingency_percent}% of the trip's time"
    :diversion => "A reserve to go elsewhere, into the wind"
    :final_reserve => "Still there after all of that"
    :total => ""
  }
}
