// How the page puts the game's terms into English.
import ./rules/plan { Work }
import ./rules/ranch { Refusal }

pub fn dollars(amount: Int) -> Text {
  if amount < 0 { "−${(-amount).with_commas()}" } else { "${amount.with_commas()}" }
}

pub fn signed_dollars(amount: Int) -> Text {
  if amount > 0 { "+{dollars(amount)}" } else { dollars(amount) }
}

expect [-1500, 0, 1500].map(signed_dollars) == ["−$1,500", "$0", "+$1,500"]

pub table work(kind: Work) -> Str {
  :long_burn  => "Big burn"
  :short_burn => "Small burn"
  :clearing   => "Clear cedars"
  :blind      => "Build a blind"
}

pub table how_to(kind: Work) -> Str {
  :long_burn  => "Pick medium or tall grass. Fire runs downwind over as many as 11 patches."
  :short_burn => "Pick medium or tall grass. A morning’s fire takes 5 patches at most."
  :clearing   => "Pick a stand of cedars. They block cattle, and birds shun the grass beside them."
  :blind      => "Pick a hill. Each bird counted there books $200 of seats for the spring after."
}

pub table refusal(reason: Refusal) -> Str {
  :no_fuel    => "That won’t burn. Fire needs medium or tall grass."
  :no_cedars  => "There are no grown cedars there. Fire takes care of saplings."
  :not_a_hill => "A blind has to go on one of the four named hills."
  :has_blind  => "That hill already has a blind."
  :too_costly => "This plan costs more than you have. Buy fewer steers, or call off some work."
  :game_over  => "The game is over."
}
