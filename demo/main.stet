// Shrinks a table of shipping rules that was exported from a spreadsheet.

import csv
import shrinker { Field, Row, Table, cells }
import unicode

const export_bytes: [u8] = embed "shipping.csv"

// The first line is a header, and the last column is the outcome.
fn read_rows(text: Str) -> List<Row> {
  csv.rows(text, ',')[1..].map(line => {
    last = line.size - 1
    Row { cells: cells(line[..last]), outcome: line[last] }
  })
}

fn main() {
  table = Table {
    fields: [
      Field { name: "plan", choices: ["free", "plus", "pro"] },
      Field { name: "region", choices: ["home", "eu", "us", "island"] },
      Field { name: "size", choices: ["letter", "parcel", "pallet"] },
      Field { name: "speed", choices: ["normal", "express"] },
    ],
    rows: read_rows(export_bytes.utf8() else panic("the export isn't UTF-8")),
    impossible: [
      cells(["free", "*", "pallet", "*"]),
      cells(["*", "*", "pallet", "express"]),
      cells(["*", "island", "*", "express"]),
    ],
  }

  shrunk = shrinker.shrink(table)
  var lines: List<List<Text>> = [table.fields.map(field => field.name) + ["shipping", "from rows"]]
  for at, row in shrunk.table.rows {
    sources = shrunk.sources[at].map(source => "{source}").join(" ")
    lines.push(row.cells.map(cell => "{cell}") + [row.outcome, sources])
  }

  Console.print("{table.rows.size} rows became {shrunk.table.rows.size}:")
  Console.print(unicode.format_table(lines, []).trim_end())
}
