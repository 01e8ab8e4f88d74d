// The panel in which the player plans a year.
import icons { Icon }

import ./game
import ./rules/draft
import ./rules/herd { Bunches, most_bunches, steers_in_bunch }
import ./rules/plan { Work, cost_of_a_steer }
import ./rules/ranch { land_payment }
import ./words { dollars, signed_dollars }

pub view Planner() {
  <Tools/>
  <Herd/>
  <Budget/>
  <p class="advice" role="status" class.refused={game.refusal is not none}>
    if game.refusal is some(reason) {
      "{words.refusal(reason)}"
    } else {
      "{words.advice(game.advice)}"
    }
  </p>
  <button class="primary go" disabled={game.refusal is not none} on.click={game.run_year()}>
    "Run the year"
  </button>
}

view Tools() {
  <section>
    <header>
      <h2>"Work the land"</h2>
      <button class="ghost small" disabled={not game.history.can_undo()} on.click={game.undo_job()}>
        <Icon name={icons.undo_2}/>"Undo"
      </button>
    </header>
    <div class="tools">
      for work in Work.all {
        <button
          aria-label={words.work(work)}
          aria-pressed={game.tool == work}
          on.click={game.pick_tool(work)}
        >
          <ToolIcon work={work}/>
          <span>
            {words.work(work)}<small>{dollars(game.planned.price_of_another(work))}</small>
          </span>
        </button>
      }
    </div>
    <p class="hint">{words.how_to(game.tool)}</p>
  </section>
}

view ToolIcon(work: Work) {
  match work {
    :long_burn => <Icon name={icons.flame}/>
    :short_burn => <Icon name={icons.flame_kindling}/>
    :clearing => <Icon name={icons.axe}/>
    :blind => <Icon name={icons.binoculars}/>
  }
}

view Herd() {
  live steers = game.planned.steers()
  live fed = draft.bunches_fed(game.now, game.drafted.jobs) * steers_in_bunch

  <section class="herd">
    <header><h2>"Buy steers"</h2><output>"{@steers} head"</output></header>
    <input
      type="range"
      aria-label="Steers"
      min="0"
      max={most_bunches * steers_in_bunch}
      step={steers_in_bunch}
      value={@steers}
      on.input={game.set_herd(value / steers_in_bunch)}
    />
    <label>
      <input
        type="checkbox"
        checked={game.drafted.bunches is none}
        on.change={game.set_herd(if checked { none } else { some(game.planned.bunches) })}
      />
      "Match the herd to the burns"
    </label>
    <p class="hint">"{dollars(cost_of_a_steer)} a head. Your burns will feed {@fed}."</p>
  </section>
}

view Budget() {
  live year = game.forecast
  live costs = game.planned.costs()

  <section>
    <header><h2>"Forecast"</h2><small>{words.assuming(@year.rain)}</small></header>
    <dl class="sums">
      <Sum label="Burns, clearing, blinds" amount={-@costs.work()}/>
      <Sum label="Steers" amount={-@costs.steers}/>
      <Sum label="Beef sold" amount={@year.beef_sales}/>
      <Sum label="Birdwatchers" amount={@year.visitor_fees}/>
      <Sum label="Land payment" amount={-land_payment}/>
      <Sum label={if @year.profit() < 0 { "Loss" } else { "Profit" }} amount={@year.profit()}/>
    </dl>
  </section>
}

view Sum(label: Str, amount: Int) {
  <div><dt>{label}</dt><dd class.loss={amount < 0}>{signed_dollars(amount)}</dd></div>
}
