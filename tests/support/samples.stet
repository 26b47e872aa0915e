// Fixed tables that several tests, or the benchmark, work on.

import shrinker { Cell, Field, Row, Table, cells }
import ./builders {
  all_but, as_ordered, ending_in, numbered_fields, only, spelled_out, spelled_out_from, table_of,
}
import ./model { all_inputs }

pub fn shipping(rows: [Text], impossible: [Text] = []) -> Table {
  fields: List<Field> = [
    Field { name: "plan", choices: ["free", "plus", "pro"] },
    Field { name: "speed", choices: ["normal", "express"] },
  ]
  Table { ..table_of([], rows, impossible), fields }
}

pub fn free_is_charged() -> Table {
  spelled_out_from(as_ordered(shipping(["free * = charge", "* * = waive"])))
}

pub const exported: List<Text> = [
  "free normal = waive",
  "free express = charge",
  "plus normal = waive",
  "plus express = waive",
  "pro normal = waive",
  "pro express = waive",
]

pub const overlapping: List<Text> = [
  "pro * = waive",
  "pro express = charge",
  "plus * = waive",
  "* * = charge",
]

// Of the 27 inputs, the seven that have no 3 and aren't all ones give "b".
pub fn nested_exceptions() -> Table {
  fields = List.filled_by(3, at => Field { name: "f{at}", choices: ["1", "2", "3"] })
  rows = all_inputs(fields).map(input => Row {
    cells: cells(input),
    outcome: if input.has("2") and not input.has("3") { "b" } else { "a" },
  })

  Table { fields, rows }
}

pub fn motor_insurance() -> Table {
  fields: List<Field> = [
    Field { name: "age", choices: ["u18", "18-24", "25-64", "65+"] },
    Field { name: "licence", choices: ["none", "learner", "full"] },
    Field { name: "claims", choices: ["0", "1", "2", "3+"] },
    Field { name: "car", choices: ["small", "family", "sport", "van"] },
    Field { name: "use", choices: ["private", "commute", "business"] },
    Field { name: "area", choices: ["rural", "town", "city"] },
  ]
  rows: List<Text> = [
    "* none * * * * = decline",
    "* * 3+ * * * = decline",
    "u18|18-24 * * sport * * = decline",
    "* * 2 * * * = refer",
    "* * * van business * = refer",
    "* learner * * * * = high",
    "* * * sport * city = high",
    "25-64 * 0 * * * = low",
    "* * * * * * = standard",
  ]
  impossible: List<Text> = ["u18 full * * * *", "* none 1|2|3+ * * *", "u18 * * * business *"]
  Table { ..table_of([], rows, impossible), fields, is_ordered: true }
}

// A row for each pair of yes-or-no fields, which applies if both are set, and one for anything. In
// a plain table, "accept" would need 2^count rows.
pub fn pairs(count: Size) -> Table {
  rows = List.filled_by(count, pair => Row {
    cells: List.filled_by(2 * count, at => if at / 2 == pair { only(1) } else { Cell.anything }),
    outcome: "review",
  })

  fields = numbered_fields(List.filled(2 * count, Size(2)))
  ending_in("accept", Table { fields, rows, is_ordered: true })
}

// An ordered table with a row for each postcode, in three zones.
pub fn postcodes(count: Size) -> Table {
  rows = List.filled_by(count, code => Row { cells: [only(code)], outcome: "z{code % 3}" })
  Table { fields: numbered_fields([count]), rows, is_ordered: true }
}

// A plain table in which each product has a price of its own.
pub fn price_list(count: Size) -> Table { spelled_out([count], input => "p{input[0]}") }

// Ordered bands that each have a price of their own, and lie inside the next.
pub fn price_bands(count: Size) -> Table {
  fields = numbered_fields([count, 2])
  rows = List.filled_by(count, n => Row {
    cells: [:one_of(copy fields[0].choices[..n + 1]), :anything],
    outcome: "p{n}",
  })

  Table { fields, rows, is_ordered: true }
}

// Ways to say which country each city is in, which all make the same inputs impossible.
pub type Spelling = by_country | by_city | by_city_and_speed | by_city_and_country

// A row for each city and speed. `homes` has each city's country, and `zones` has each country's
// outcomes for the two speeds in turn.
pub fn cities_in(homes: [Int], zones: [Text], spelling: Spelling) -> Table {
  count = homes.size
  countries = Size(zones.size / 2)
  rows = List.filled_by(2 * count, n => Row {
    cells: [only(homes[n / 2]), only(n / 2), only(n % 2)],
    outcome: zones[2 * homes[n / 2] + n % 2],
  })

  abroad = homes.map(home => all_but(countries, country => country == home))
  others = countries - 1
  impossible: List<List<Cell>> = match spelling {
    :by_country => List.filled_by(countries, country => {
      [only(country), all_but(count, city => homes[city] == country), Cell.anything]
    })
    :by_city => List.filled_by(count, city => [abroad[city], only(city), Cell.anything])
    :by_city_and_speed => List.filled_by(2 * count, n => [abroad[n / 2], only(n / 2), only(n % 2)])
    :by_city_and_country => List.filled_by(others * count, n => {
      [only((homes[n / others] + 1 + n % others) % countries), only(n / others), Cell.anything]
    })
  }

  Table { fields: numbered_fields([countries, count, 2]), rows, impossible }
}

// Each city has an impossible combination, which lists the 49 countries that it isn't in.
pub fn cities(count: Size) -> Table {
  zones = List.filled_by(100, n => "z{(n / 2 + n % 2) % 4}")
  cities_in(List.filled_by(count, city => city % 50), zones, :by_city)
}
