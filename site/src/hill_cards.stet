// A card for each hill, which says whether the plan gives its birds what they need, this
// spring and next.
import fields
import extra/data_table

import ./rules/land { Cover }
import ./rules/ranch { Year }
import ./rules/seasons { Rain }
import ./rules/survey { Survey }

table condition(rain: Rain) -> Str {
  :dry      => "if the summer is dry"
  :ordinary => "if the rain is ordinary"
  :wet      => "if the summer is wet"
}

// How much a hill has of one thing that its birds need, and the grass that gives it.
data Need { name: Text, cover: Cover, this_spring: Int, next_spring: Int }
Need is fields.Fields

const columns = [
  ("name", "Habitat"), ("this_spring", "This spring"), ("next_spring", "Next spring"),
].map(((field, label)) => data_table.column(field, label, sortable: false))

fn needs(found: Survey) -> List<Need> {
  (now, next) = (found.this_spring, found.next_spring)
  [
    Need {
      name: "Dancing ground",
      cover: :short,
      this_spring: Int(now.dancing_ground is not none),
      next_spring: Int(next.dancing_ground is not none),
    },
    Need {
      name: "Nest sites",
      cover: :tall,
      this_spring: now.sites.size,
      next_spring: next.sites.size,
    },
    Need {
      name: "By chick cover",
      cover: :medium,
      this_spring: now.sites_with_chick_cover(),
      next_spring: next.sites_with_chick_cover(),
    },
  ]
}

pub view HillCards(forecast: Year) {
  <div class="hills">
    for found in survey.surveys(forecast) { <HillCard found={found} rain={forecast.rain}/> }
  </div>
}

view HillCard(found: Survey, rain: Rain) {
  live table = data_table.table(needs(found), need => need.name, columns)

  <article class.at-risk={found.birds > 0 and found.next_spring.dancing_ground is none}>
    <header>
      <h2>{found.hill.title}</h2>
      <span
        class="count"
        tabindex="0"
        data-tip="Birds now, and at the next count {condition(rain)}"
      >
        "{found.birds} → " <b>{found.expected}</b>
      </span>
    </header>
    <data_table.Table table={@table} label={found.hill.title} cards={false} class="needs">
      view cell(row, field) {
        match field {
          "this_spring" => <Amount cover={row.cover} amount={row.this_spring}/>
          "next_spring" => <Amount cover={row.cover} amount={row.next_spring}/>
          else => { <Swatch cover={row.cover}/>{row.name} }
        }
      }
    </data_table.Table>
  </article>
}

view Amount(cover: Cover, amount: Int) {
  <span class="amount" class.met={amount > 0}>
    if cover != :short { "{amount}" } else if amount > 0 { "Yes" } else { "No" }
  </span>
}

pub view Swatch(cover: Cover) {
  <span class="swatch swatch-{cover.name}"></span>
}
