// The dawn count, which ends each year.
import widgets/dialog
import widgets/tabs

import ./bird_table { BirdRow, BirdTable }
import ./dawn_view { DawnView }
import ./rules/flock { Census }
import ./rules/habitat { Hill, Hindrance }
import ./rules/land { Land }
import ./rules/ranch { Ranch, Year, price_of_a_seat }
import ./scene/dawn { Morning }
import ./words { dollars }

fn last_spring(census: Census, hill: Hill) -> Text {
  hens = habitat.hens_among(census.before[Int(hill)])
  nests = census.breeding[Int(hill)].nests
  if hens == 0 { return "Last spring, {hill.title} had no hens." }
  start = "Last spring, {hill.title} had {hens.with_noun("hen", "hens")}"
  if nests.is_empty() { return "{start} and no nests." }
  covered = habitat.count_with_chick_cover(nests)
  how_many = if covered == 0 { "none" } else { "{covered}" }
  "{start} and {nests.size.with_noun("nest", "nests")}, {how_many} with chick cover."
}

// Tells of the first of the three heights of grass that the hill lacks.
fn this_morning(land: Land, hill: Hill) -> Str {
  found = habitat.habitat_on(land, hill)
  if found.dancing_ground is none {
    "Silence. This morning, the hill has no short grass that’s clear of cedars."
  } else if found.sites.is_empty() {
    without_sites(habitat.hindrance(land, hill))
  } else if found.is_complete() {
    "This morning, all three heights of grass lie close together, and that draws birds in."
  } else {
    "This morning, there’s ground to dance and nest on, but no medium grass beside it for chicks."
  }
}

table without_sites(blamed: Hindrance) -> Str {
  :no_tall_grass => "This morning, there’s short grass to dance on, but no tall grass near enough to nest in."
  :cedars        => "This morning, there’s short grass to dance on, but cedars keep the hens off the tall grass."
}

pub fn busiest_hill(ranch: Ranch) -> Hill {
  Hill.all.max_by(hill => ranch.birds[Int(hill)]) else panic("the ranch has hills")
}

pub fn morning_on(ranch: Ranch, hill: Hill) -> Morning {
  Morning {
    birds: ranch.birds[Int(hill)],
    has_dancing_ground: habitat.has_dancing_ground(ranch.land, hill),
    has_blind: ranch.blinds.has(hill),
  }
}

fn takings(year: Year) -> Text {
  outcome = if year.profit() < 0 { "lost" } else { "cleared" }
  var text =
    "The ranch {outcome} {dollars(year.profit().abs())}, with {dollars(year.beef_sales)} from beef"
      + " and {dollars(year.visitor_fees)} from birdwatchers."
  if year.rain != :ordinary { text = "{words.rain(year.rain)} {text}" }
  booked = year.after.booked
  if booked > 0 and not year.after.is_over() {
    text += " This count has booked {booked} seats for next spring, worth {dollars(booked * price_of_a_seat)}."
  }

  text
}

pub view DawnCount(year: Year, on.close, on.take_back) {
  var chosen = busiest_hill(year.after)

  live total = year.census.total()
  live rows = Hill.all.map(hill => BirdRow { name: hill.title, tally: year.census.tally(hill) })
    + [BirdRow { name: "Whole ranch", tally: @total }]

  <dialog.AlertDialog class="scene dawn-count" aria-label="The dawn count" on.close={on.close()}>
    <div class="hero">
      <DawnView morning={morning_on(year.after, @chosen)}/>
      <hgroup>
        <p>"The dawn count, after year {year.before.year}"</p>
        <h2>{@total.counted.with_noun("bird", "birds")}" on the ranch"</h2>
      </hgroup>
    </div>
    <div class="body">
      <tabs.Tabs
        id="hills"
        aria-label="Hills"
        items={Hill.all}
        selected={@chosen}
        on.select={@chosen = value}
      >
        view label(hill) { "{hill.title}: {year.after.birds[Int(hill)]}" }
      </tabs.Tabs>
      <tabs.Panel id="hills">
        <p>{last_spring(year.census, @chosen)}</p>
        <p>{this_morning(year.after.land, @chosen)}</p>
      </tabs.Panel>
      <BirdTable heading="Hill" rows={@rows}/>
      <p class="hint">"The whole ranch’s row leaves out moves between hills."</p>
    </div>
    <footer>
      <p class="takings">{takings(year)}</p>
      <button class="ghost" on.click={on.take_back()}>"Take the year back"</button>
      <button class="primary" autofocus on.click={on.close()}>
        if year.after.is_over() { "See how you did" } else { "On to year {year.after.year}" }
      </button>
    </footer>
  </dialog.AlertDialog>
}
