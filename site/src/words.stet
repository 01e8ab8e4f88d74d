// How the page puts the game's terms into English.
import ./rules/advice { Advice }
import ./rules/land { Cover, Patch }
import ./rules/plan { Work, todays_pricing }
import ./rules/ranch { Refusal, price_of_a_seat, visitors_a_bird }
import ./rules/saved { Loss }
import ./rules/seasons { Rain, years_to_a_tree }
import ./rules/shortfall { steers_to_break_even }

pub fn dollars(amount: Int) -> Text {
  if amount < 0 { "−${(-amount).with_commas()}" } else { "${amount.with_commas()}" }
}

pub fn signed_dollars(amount: Int) -> Text {
  if amount > 0 { "+{dollars(amount)}" } else { dollars(amount) }
}

expect [-1500, 0, 1500].map(signed_dollars) == ["−$1,500", "$0", "+$1,500"]

pub table work(kind: Work) -> Str {
  :long_burn  => "Big burn"
  :short_burn => "Small burn"
  :clearing   => "Clear cedars"
  :blind      => "Build a blind"
}

pub const first_stand_price = dollars(Work.clearing.price)
pub const further_stand_price = dollars(todays_pricing.further_stand)

pub fn how_to(kind: Work) -> Text {
  match kind {
    :long_burn => "Pick medium or tall grass. Fire runs downwind over as many as 11 patches."
    :short_burn => "Pick medium or tall grass. A morning’s fire takes 5 patches at most."
    :clearing => "Pick a stand: {first_stand_price} for the year’s first, then {further_stand_price} each. Cedars block cattle, and birds shun the grass beside them."
    :blind => "Pick a hill. Each bird counted there books {dollars(visitors_a_bird * price_of_a_seat)} of seats for the spring after."
  }
}

pub table refusal(reason: Refusal) -> Str {
  :no_fuel    => "That won’t burn. Fire needs medium or tall grass."
  :no_cedars  => "There are no grown cedars there. Fire takes care of saplings."
  :not_a_hill => "A blind has to go on one of the four named hills."
  :has_blind  => "That hill already has a blind."
  :too_costly => "This plan costs more than you have. Buy fewer steers, or call off some work."
  :game_over  => "The game is over."
}

pub fn loss(lost: Loss) -> Text {
  match lost {
    :unreadable => "The save couldn’t be read, so this is a new ranch."
    :cut_short(kept, played) => {
      verb = if kept == 1 { "was" } else { "were" }
      "The save’s plan for year {kept + 1} isn’t allowed, so {kept} of {played.with_noun("year", "years")} {verb} kept."
    }
  }
}

fn summers(rains: [Rain]) -> Text {
  names = rains.map(amount => amount.name)
  last = names.last() else panic("a warning names at least one rain")
  listed = if names.size == 1 { "{last}" } else { "{names[..names.size - 1].join(", ")} or {last}" }
  "{if rains[0] == :ordinary { "an" } else { "a" }} {listed} summer"
}

expect summers([:wet]) == "a wet summer"
expect summers([:ordinary, :wet]) == "an ordinary or wet summer"
expect summers(Rain.all) == "a dry, ordinary or wet summer"

pub fn advice(given: Advice) -> Text {
  match given {
    :blind_too_late => "There aren’t enough springs left for a new blind’s visitors to pay for it."
    :debt(rains) =>
      "This plan would end the year in debt in {summers(rains)}, and the bank would take the ranch."
    :light_a_fire => "Start with a burn. Light it so that it runs onto a hill where birds dance, and the steers will keep that grass short."
    :keep_dancing_ground(hill) => "{hill.title} will lose its dancing ground. Burn part of that hill, clear of cedars, and have steers graze it short."
    :no_nests_this_spring(hill, :no_tall_grass) => "The hens at {hill.title} have nowhere to nest. They need tall grass within two patches of the dancing ground."
    :no_nests_this_spring(hill, :cedars) => "The hens at {hill.title} have nowhere to nest this spring, because cedars keep them off the tall grass in range. Clear the cedars beside it."
    :dancing_ground_at_risk(hill, rains) => "{hill.title} would lose its dancing ground in {summers(rains)}. It needs steers on its burn to keep the grass short."
    :no_nests_next_spring(hill, :no_tall_grass) => "The hens at {hill.title} will have nowhere to nest next spring. Spare some grass within two patches of where they’ll dance."
    :no_nests_next_spring(hill, :cedars) => "The hens at {hill.title} will have nowhere to nest next spring, because cedars will keep them off the tall grass in range. Clear the cedars beside it, and burn off saplings that will be trees by then."
    :too_many_steers =>
      "That’s more steers than the burns will feed. The rest will eat older grass, and gain less."
    :too_few_steers(:unstocked_burns) => "Your burns would feed ten more steers, and you can pay for them. Buy steers, rather than burning more."
    :too_few_steers(:too_few_burns) => "It takes about {steers_to_break_even} steers on fresh burns to cover the land payment. Burn more, and stock it."
    :too_few_steers(:too_little_cash) => "Cash limits the herd this year, so expect a loss."
    :build_a_blind(hill) => "People would pay to see the birds at {hill.title}. A blind there should pay for itself in three springs."
    :clear_a_stand(stand) => "Clearing the cedars under the yellow arrow would add {stand.gain} nest sites next spring, with ordinary rain."
    :grow_chick_cover(hill) => "The chicks at {hill.title} need medium grass beside their nests. Short grass gets there after a summer’s rest."
    :bring_birds_back => "The next count will find no birds. Newcomers settle on a hill that has short, tall and medium grass close together."
    :all_is_well => "That looks sound. Keep some grass tall near each hill, and burn off saplings before they’re trees."
  }
}

pub fn patch(it: Patch, is_in_reach: Bool) -> Text {
  match it.terrain {
    :prairie => prairie(it, is_in_reach)
    :cedars => "Cedars. They stop fire and cattle, and birds won’t dance or nest beside them."
    :water => "Water. Cattle graze as far as three patches from it."
    :rock => "Bare limestone, which stops fire and cattle."
    :homestead => "Home."
  }
}

fn prairie(it: Patch, is_in_reach: Bool) -> Text {
  cover = it.cover() else panic("prairie always has cover")
  burned = if it.years_unburned == 1 { "last year" } else { "{it.years_unburned} years ago" }
  var text = "{height(cover)} grass, {it.grass} inches, burned {burned}."
  if not is_in_reach { text += " Cattle can’t reach it from water." }
  if it.saplings is some(age) {
    text += " Its saplings will be trees in {(years_to_a_tree - Int(age)).with_noun("year", "years")}."
  }

  text
}

pub table height(cover: Cover) -> Str {
  :short  => "Short"
  :medium => "Medium"
  :tall   => "Tall"
}

pub table rain(amount: Rain) -> Str {
  :dry      => "It was dry, and the grass grew less."
  :ordinary => "The rain was ordinary."
  :wet      => "It was wet, and the grass grew more."
}

pub table rain_name(amount: Rain) -> Str {
  :dry      => "Dry"
  :ordinary => "Ordinary"
  :wet      => "Wet"
}

pub table assuming(amount: Rain) -> Str {
  :dry      => "in a dry summer"
  :ordinary => "with ordinary rain"
  :wet      => "in a wet summer"
}
