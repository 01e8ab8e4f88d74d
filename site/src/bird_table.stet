// A table in which each row accounts for every bird between two counts.
import fields
import extra/data_table

import ./rules/flock { Tally }

pub data BirdRow { name: Text, tally: Tally }
pub BirdRow is fields.Fields

const figures: [(Str, Str); 7] = [
  ("before", "Last count"),
  ("hatched", "+ Hatched"),
  ("chicks_lost", "− Chicks lost"),
  ("winter_lost", "− Lost in winter"),
  ("moved_in", "+ Moved in"),
  ("moved_out", "− Moved out"),
  ("counted", "= Counted"),
]

pub view BirdTable(heading: Str, rows: List<BirdRow>) {
  live columns = [data_table.column("name", heading, sortable: false)]
    + figures.map(((field, label)) => data_table.column("tally.{field}", label, sortable: false))
  live table = data_table.table(rows, row => row.name, @columns)

  <data_table.Table table={@table} label="Bird counts" cards={false} class="ledger pin-first"/>
}
