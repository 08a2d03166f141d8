// A table of the twenty descents. Sorting it shows what the lost ones have in common.
import fields
import extra/data_table { Query, column }
import ./replay
import ./rules/attempt { Booster }
import ./rules/fate { fate_of }
import ./wording

data Entry {
  number: Int,
  wind: F64,
  fuel_kg: Int,
  swell: F64,
  result: Text,
  is_down: Bool,
  has_landed: Bool,
}

Entry is fields.Fields

fn entry_for(booster: Booster, tick: Int) -> Entry {
  is_down = booster.is_down_at(tick)
  Entry {
    number: booster.number,
    wind: booster.descent.wind,
    fuel_kg: booster.descent.fuel.whole_down(),
    swell: booster.descent.swell,
    result: if is_down { fate_of(booster.flight).label } else { "In the air" },
    is_down,
    has_landed: is_down and booster.flight.has_landed,
  }
}

// The sort is kept here, since a debrief takes the table off the page.
var query = Query {}

pub view Roster() {
  live entries = replay.attempt.boosters.map(booster => entry_for(booster, replay.tick))
  live columns = [
    column("number", "#"),
    column("result", "Result"),
    column("wind", "Wind", numeric: true),
    column("fuel_kg", "Fuel", numeric: true),
    column("swell", "Swell", numeric: true),
  ]
  live table = data_table.table(
    @entries,
    entry => "{entry.number}",
    @columns,
    @query,
    on.query: @query = value,
  )

  <data_table.Table table={@table} label="The twenty descents" cards={false} class="roster">
    view cell(entry, field) {
      match field {
        "number" => "{entry.number}"
        "wind" => "{wording.wind(entry.wind)}"
        "fuel_kg" => "{entry.fuel_kg.with_commas()}"
        "swell" => "{entry.swell.to_fixed(1)}"
        else => <button
          class="plain result"
          class.good={entry.has_landed}
          class.bad={entry.is_down and not entry.has_landed}
          aria-label="Booster {entry.number}: {entry.result}"
          on.click={replay.select(entry.number)}
        >
          {entry.result}
        </button>
      }
    }
  </data_table.Table>
  <p class="units">
    "Wind is in m/s at sea level, fuel is the starting load in kg, and swell is in meters."
  </p>
}
