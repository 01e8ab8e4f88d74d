// A year in the life of the birds, from one dawn count to the next.
import fields

import ./grid { distance }
import ./habitat { Habitat, Hill, Nest, clutch, hill_count }
import ./land { Land }

const newcomers = 2
const crowded = 16

// The birds on each hill, in the order of `Hill.all`.
pub type Counts = [Size; hill_count]

// None stands for the neighbors' land.
pub data Move { from: Hill?, to: Hill?, birds: Size }

pub data Tally {
  before: Int,
  hatched: Int,
  chicks_lost: Int,
  winter_lost: Int,
  moved_in: Int,
  moved_out: Int,
  counted: Int,
}

pub Tally is fields.Fields

pub spec fn reconciles(tally: Tally) -> Bool {
  gained = tally.hatched + tally.moved_in
  gone = tally.chicks_lost + tally.winter_lost + tally.moved_out
  tally.counted == tally.before + gained - gone
}

// What happened on one hill before any birds moved.
pub data Breeding { nests: List<Nest>, chicks_lost: Size, winter_lost: Size }

pub type Census {
  pub readonly before: Counts,
  pub readonly breeding: List<Breeding>,
  pub readonly moves: List<Move>,
  pub readonly counted: Counts,
}
  claim @breeding.size == hill_count
  // No hill loses more chicks than hatched there, or more birds than it had.
  claim every hill: Hill {
    bred = @breeding[Int(hill)]
    bred.chicks_lost <= bred.nests.size * clutch and survivors(@before[Int(hill)], bred) >= 0
  }
  claim every hill: Hill {
    @counted[Int(hill)]
      == survivors(@before[Int(hill)], @breeding[Int(hill)])
        + arrivals(@moves, hill)
        - departures(@moves, hill)
  }
  // Every move goes somewhere else, so one to or from the neighbors does cross the fence.
  claim every move in @moves { move.from != move.to }

spec fn arrivals(moves: [Move], hill: Hill?) -> Int {
  moves.sum(move => if move.to == hill { Int(move.birds) } else { 0 })
}

spec fn departures(moves: [Move], hill: Hill?) -> Int {
  moves.sum(move => if move.from == hill { Int(move.birds) } else { 0 })
}

fn survivors(birds: Size, breeding: Breeding) -> Int {
  birds + breeding.nests.size * clutch - breeding.chicks_lost - breeding.winter_lost
}

// The birds nest in `spring`, and are counted in `next_spring`.
pub fn live_a_year(before: Counts, spring: Land, next_spring: Land) -> Census {
  claim result.before == before
  claim every hill: Hill {
    habitat.is_nesting(spring, hill, before[Int(hill)] / 2, result.breeding[Int(hill)].nests)
  }

  // No bird is counted on a hill that has nowhere to dance.
  claim every hill: Hill {
    result.counted[Int(hill)] == 0 or habitat.has_dancing_ground(next_spring, hill)
  }

  breeding = Hill.all.map(hill => breed(before[Int(hill)], spring, hill))
  var flock = Flock([
    survivors(before[0], breeding[0]), survivors(before[1], breeding[1]),
    survivors(before[2], breeding[2]), survivors(before[3], breeding[3]),
  ])
  flock.settle(Hill.all.map(hill => habitat.habitat_on(next_spring, hill)))
  Census { before, breeding, moves: flock.moves, counted: flock.birds }
}

fn breed(birds: Size, land: Land, hill: Hill) -> Breeding {
  nests = habitat.nests_on(land, hill, birds)
  raised = nests.sum(nest => nest.chicks_raised())
  chicks_lost = nests.size * clutch - raised

  // Winter takes two birds in five.
  Breeding { nests, chicks_lost, winter_lost: ((birds + raised) * 2).ceil_div(5) }
}

// The birds that came through the winter, as they sort themselves among the hills.
type Flock { wintered: Counts, birds: Counts, moves: List<Move> = [] }
  claim every hill: Hill {
    @birds[Int(hill)] == @wintered[Int(hill)] + arrivals(@moves, hill) - departures(@moves, hill)
  }
  // A move between two hills neither makes nor loses a bird.
  claim @birds.sum() == @wintered.sum() + departures(@moves, none) - arrivals(@moves, none)
  claim every move in @moves { move.from != move.to }

fn Flock.new(wintered: Counts) -> Flock { Flock { wintered, birds: wintered } }

fn Flock.move(edit self, from: Hill?, to: Hill?, birds: Size) {
  proved require from != to

  if birds == 0 { return }
  if from is some(hill) { @birds[Int(hill)] -= birds }
  if to is some(hill) { @birds[Int(hill)] += birds }
  @moves.push(Move { from, to, birds })
}

// Each hill's habitat, in the order of `Hill.all`.
type Habitats = List<Habitat> where it.size == hill_count

fn can_dance(habitats: Habitats, hill: Hill) -> Bool {
  habitats[Int(hill)].dancing_ground is not none
}

fn Flock.settle(edit self, habitats: Habitats) {
  claim @wintered == old @wintered
  claim every hill: Hill { @birds[Int(hill)] == 0 or can_dance(habitats, hill) }

  for done, hill in Hill.all {
    // Birds move only to hills with a dancing ground, so a hill that has been left stays empty.
    invariant every other: Hill {
      Int(other) >= done or @birds[Int(other)] == 0 or can_dance(habitats, other)
    }

    if can_dance(habitats, hill) { @spread_out(habitats, hill) } else { @abandon(habitats, hill) }
  }
}

// The other hill with a dancing ground that has the fewest birds, or of those the nearest.
fn Flock.refuge(self, habitats: Habitats, home: Hill) -> Hill? {
  claim if result is some(hill) { hill != home and can_dance(habitats, hill) }

  open = Hill.all.filter(hill => hill != home and can_dance(habitats, hill))
  open.min_by(hill => (@birds[Int(hill)], distance(home.crown, hill.crown)))
}

// Half of the birds find another of the ranch's hills, if any will do, and the rest leave.
fn Flock.abandon(edit self, habitats: Habitats, hill: Hill) {
  if @refuge(habitats, hill) is some(refuge) { @move(hill, refuge, @birds[Int(hill)] / 2) }
  @move(hill, none, @birds[Int(hill)])
}

fn Flock.spread_out(edit self, habitats: Habitats, hill: Hill) {
  surplus = @birds[Int(hill)] - crowded
  if surplus > 0 and @refuge(habitats, hill) is some(refuge) and @birds[Int(refuge)] < crowded {
    @move(hill, refuge, surplus / 2)
  }

  if habitats[Int(hill)].is_complete() { @move(none, hill, newcomers) }
}

pub fn Census.nests(self) -> List<Nest> { @breeding.flat_map(hill => hill.nests) }

pub fn Census.tally(self, hill: Hill) -> Tally {
  claim reconciles(result)
  claim result.before == @before[Int(hill)] and result.counted == @counted[Int(hill)]

  // Each bird is under the right heading, which the sum alone doesn't say.
  claim result.hatched == @breeding[Int(hill)].nests.size * clutch
  claim result.chicks_lost == @breeding[Int(hill)].chicks_lost
  claim result.moved_in == arrivals(@moves, hill) and result.moved_out == departures(@moves, hill)

  breeding = @breeding[Int(hill)]
  Tally {
    before: @before[Int(hill)],
    hatched: breeding.nests.size * clutch,
    chicks_lost: breeding.chicks_lost,
    winter_lost: breeding.winter_lost,
    moved_in: @moves.sum(move => if move.to == hill { Int(move.birds) } else { 0 }),
    moved_out: @moves.sum(move => if move.from == hill { Int(move.birds) } else { 0 }),
    counted: @counted[Int(hill)],
  }
}

pub fn Census.total(self) -> Tally {
  claim reconciles(result)
  claim result.before == @before.sum() and result.counted == @counted.sum()
  claim result.hatched == Hill.all.sum(hill => @breeding[Int(hill)].nests.size * clutch)
  claim result.chicks_lost == Hill.all.sum(hill => Int(@breeding[Int(hill)].chicks_lost))

  // A bird moves in or out just when it comes from the neighbors or goes to them.
  claim result.moved_in == departures(@moves, none) and result.moved_out == arrivals(@moves, none)

  hills = Hill.all.map(hill => @tally(hill))
  Tally {
    before: hills.sum(hill => hill.before),
    hatched: hills.sum(hill => hill.hatched),
    chicks_lost: hills.sum(hill => hill.chicks_lost),
    winter_lost: hills.sum(hill => hill.winter_lost),
    moved_in: @moves.sum(move => if move.from is none { Int(move.birds) } else { 0 }),
    moved_out: @moves.sum(move => if move.to is none { Int(move.birds) } else { 0 }),
    counted: hills.sum(hill => hill.counted),
  }
}
