// How a finished game is judged.
import ./ranch { Ranch }

pub const cash_goal = 140_000
pub const bird_goal = 50

pub type Verdict = foreclosed | scraped_by | beef_only | birds_only | both

pub fn verdict(ranch: Ranch) -> Verdict {
  if ranch.cash < 0 { return :foreclosed }
  judged(ranch.cash >= cash_goal, ranch.birds.sum() >= bird_goal)
}

table judged(has_paid: Bool, has_birds: Bool) -> Verdict {
  true  | true  => :both
  true  | false => :beef_only
  false | true  => :birds_only
  false | false => :scraped_by
}
