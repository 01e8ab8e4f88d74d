// The ranch's records, a year to a row.
import fields
import extra/data_table
import widgets/dialog
import widgets/tabs

import ./bird_table { BirdRow, BirdTable }
import ./quilt { Quilt }
import ./rules/ranch { Year, land_payment }
import ./words { dollars }

table Book  | title: Str {
  patchwork | "Patchwork"
  birds     | "Birds"
  money     | "Money"
}

pub view Books(years: List<Year>, on.close, on.start_over) {
  var open = Book.patchwork

  <dialog.Dialog class="scene books" aria-label="The ranch books" on.close={on.close()}>
    <div class="body">
      <h2>"The ranch books"</h2>
      if years.is_empty() {
        <p>"There’s nothing here until you’ve run your first year."</p>
      } else {
        <tabs.Tabs
          id="books"
          aria-label="Records"
          items={Book.all}
          selected={@open}
          on.select={@open = value}
        >
          view label(book) { {book.title} }
        </tabs.Tabs>
        <tabs.Panel id="books">
          match @open {
            :patchwork => <Quilt springs={years.map(year => year.after)}/>
            :birds => <BirdTable heading="Year" rows={years.map(bird_row)}/>
            :money => <MoneyTable rows={years.map(money_row)}/>
          }
        </tabs.Panel>
      }
    </div>
    <footer>
      <button class="ghost" on.click={on.start_over()}>"Start over"</button>
      <button class="primary" autofocus on.click={on.close()}>"Close"</button>
    </footer>
  </dialog.Dialog>
}

fn bird_row(year: Year) -> BirdRow {
  BirdRow { name: "{year.before.year}", tally: year.census.total() }
}

data MoneyRow {
  year: Text,
  work: Text,
  steers: Text,
  land: Text,
  beef: Text,
  visitors: Text,
  cash: Text,
}

MoneyRow is fields.Fields

fn money_row(year: Year) -> MoneyRow {
  MoneyRow {
    year: "{year.before.year}",
    work: dollars(year.plan.costs().work()),
    steers: dollars(year.plan.costs().steers),
    land: dollars(land_payment),
    beef: dollars(year.beef_sales),
    visitors: dollars(year.visitor_fees),
    cash: dollars(year.after.cash),
  }
}

const money_columns: [(Str, Str); 7] = [
  ("year", "Year"),
  ("work", "− Burns, clearing, blinds"),
  ("steers", "− Steers"),
  ("land", "− Land payment"),
  ("beef", "+ Beef"),
  ("visitors", "+ Birdwatchers"),
  ("cash", "= Cash"),
]

view MoneyTable(rows: List<MoneyRow>) {
  live columns = money_columns.map(
    ((field, label)) => data_table.column(field, label, sortable: false, numeric: field != "year")
  )
  live table = data_table.table(rows, row => row.year, @columns)

  <data_table.Table table={@table} label="Accounts" cards={false} class="ledger pin-first"/>
}
