// The welcome, which is also the help.
import widgets/dialog
import widgets/shortcuts

import ./dawn_view { DawnView }
import ./hill_cards { Swatch }
import ./keys
import ./rules/herd { Forage, months_on_grass }
import ./rules/plan { cost_of_a_steer }
import ./rules/ranch { price_of_a_seat, seats_in_a_blind }
import ./rules/verdict { bird_goal, cash_goal }
import ./scene/dawn { Morning }
import ./words { dollars, first_stand_price, further_stand_price }

pub view Guide(on.close) {
  <dialog.Dialog class="scene guide" aria-label="How to play" on.close={on.close()}>
    <div class="hero">
      <DawnView morning={Morning { birds: 9 }}/>
      <hgroup>
        <p>"Ten years on a ranch in the Flint Hills"</p>
        <h2>"The Dancing Ground"</h2>
      </hgroup>
    </div>
    <div class="body">
      <p class="lead">
        "Prairie chickens need three heights of grass, close together. Cattle crowd onto whatever "
        "burned last. So burn a different piece of each hill every spring, and let the years make a patchwork."
      </p>
      <Cycle/>
      <details>
        <summary>"The fine print"</summary>
        <FinePrint/>
        <shortcuts.Sheet commands={keys.commands}/>
      </details>
    </div>
    <footer>
      <p>
        "Finish year 10 with " <b>{dollars(cash_goal)}</b> " and " <b>"{bird_goal} birds"</b> "."
      </p>
      <button class="primary" autofocus on.click={on.close()}>"To the ranch"</button>
    </footer>
  </dialog.Dialog>
}

view Cycle() {
  <ol class="cycle">
    <li>
      <h3><Swatch cover={:short}/>"Burned and grazed"</h3>
      "Short grass on a hill is where the birds dance."
    </li>
    <li>
      <h3><Swatch cover={:medium}/>"Rested one summer"</h3>
      "Medium grass beside a nest is where chicks grow up."
    </li>
    <li>
      <h3><Swatch cover={:tall}/>"Rested two"</h3>
      "Tall grass within two patches of the dance is where hens nest."
    </li>
  </ol>
}

// Each pound that a steer gains sells for a dollar.
fn earnings(forage: Forage) -> Text { dollars(forage.pounds * months_on_grass) }

const on_cattle =
  "A steer costs {dollars(cost_of_a_steer)} for the summer. It earns {earnings(:fresh)} on this "
    + "spring’s burn, {earnings(:last_years)} on last year’s and {earnings(:rank)} on older grass. "
    + "A struck-out drop marks grass that it can’t walk to from water."

const on_cedars =
  "Saplings sprout where there’s been no fire for four years, and are trees in three more. "
    + "Hawks perch in those, so birds won’t dance or nest beside them. The first stand that you clear in a "
    + "year costs {first_stand_price}, and each further one that year {further_stand_price}, wherever it is."

const on_money = "Beef pays the same fall. A blind books two {dollars(price_of_a_seat)} seats for each bird counted "
  + "on its hill, up to {seats_in_a_blind} seats, and they’re paid for a year later. "
  + "End a year in debt, and the bank takes the ranch."

view FinePrint() {
  <dl class="fine-print">
    <dt>"The map"</dt>
    <dd>
      "It shows what your plan will do: what burns, where the steers graze and where the hens nest. "
      "Pick a job’s patch again with the same tool to call it off. The arrow keys and Enter work too."
    </dd>
    <dt>"Next spring"</dt>
    <dd>
      "The switch under the map, or N, shows the ranch as your plan would leave it at the next count, with "
      "the nests that the hens would make if you then did no work. You can go on planning there, but tools "
      "still work on this spring’s land, in this spring’s wind."
    </dd>
    <dt>"Rain"</dt>
    <dd>
      "Choose Dry, Ordinary or Wet, and both maps, the cards and the money follow it. If that rain falls, "
      "next spring is just what you saw. Choosing changes neither your plan, the advice nor the real rain. "
      "Each year opens on This spring and Ordinary."
    </dd>
    <dt>"The cards"</dt>
    <dd>
      "Each gives a hill’s birds now and at the next count, and for both springs its dancing ground, its nest "
      "sites and those by chick cover. This spring’s are after your work, and next spring’s are before any. "
      "It’s next spring’s that draw newcomers."
    </dd>
    <dt>"Advice"</dt>
    <dd>
      "It gives the most pressing thing first. It warns if any rain would leave you in debt, or cost a hill’s "
      "birds their dancing ground. Until year 10, and going by ordinary rain, it also warns if next spring’s "
      "hens would have no nest site, and puts a yellow arrow on the stand of cedars whose clearing would add "
      "the most nest sites, if that’s two or more and you can pay for it."
    </dd>
    <dt>"Fire"</dt>
    <dd>"It runs with the wind, and stops at short grass, water, rock and cedars."</dd>
    <dt>"Cattle"</dt>
    <dd>{on_cattle}</dd>
    <dt>"Birds"</dt>
    <dd>
      "Half are hens, and no two from the same hill will nest in one patch. Of ten chicks, four live if "
      "there’s medium grass next door, and otherwise one. Winter takes two birds in five. They all leave a "
      "hill that has nowhere to dance, and two newcomers join one that has all three heights."
    </dd>
    <dt>"Cedars"</dt>
    <dd>{on_cedars}</dd>
    <dt>"Money"</dt>
    <dd>{on_money}</dd>
  </dl>
}
