// Guesses at the rules that a table was spelled out from.
//
// Rules that list many choices cut each other into so many pieces that no merging of those finds
// them again. But such a rule still gets most of its points right. So this search goes by counts,
// and lets a draft be wrong on its way to being right.

import bitset { BitSet }
import random { Rng }
import ./grids { Grid, in_both, without }

// A draft earns 1 for each point that it gets right, and pays a penalty for each one to which it
// gives a wrong outcome. A high penalty finds the rules that little hides, and a low one lets a
// guess spread under its exceptions, so the search tries several.
const first_penalties = [3.0, 1.0]
const later_penalties = [0.0, 0.5, 1.0, 2.0, 4.0]

// The best draft is thinned out and completed again until this many rounds in a row save nothing.
const patience = 10

// A guess that earns a lot can still be the wrong one, so thinning keeps each only with this
// chance. It's high, since all that's dropped has to be guessed again.
const survival_chance = 0.8

// Each new guess is the best of this many, which have each been improved this many times.
const tries = 10
const passes = 3

// An outcome, and the possible points that should get it.
pub data Goal { outcome: Text, points: BitSet }

// A rule, as the possible points of its cube.
pub data Guess { goal: Goal, points: BitSet }

// The guesses are read in order. The points in `rest` are right if no guess has them.
pub data Draft { guesses: List<Guess>, rest: BitSet }

// How a draft does. `reaching` has the points that get as far as each position, including the end.
// `wrong` leaves out those that no guess has.
data Standing { reaching: List<BitSet>, right: BitSet, wrong: BitSet, penalty: F64 }

// A guess, where it would go in a draft, and what that would earn.
data Move { guess: Guess, at: Size, gain: F64 = 0.0 }

// Looks for a draft that gets every point right with at most `limit` guesses, and has one of these
// for its `rest`.
pub fn find_draft(
  grid: Grid,
  goals: [Goal],
  rests: [BitSet],
  limit: Size,
  edit rng: Rng,
) -> Draft? {
  var first: Draft? = none
  for penalty in first_penalties {
    for rest in rests {
      var draft = Draft { guesses: [], rest }
      if draft.complete(grid, goals, first?.guesses.size else limit, penalty, edit rng) {
        first = draft
      }
    }
  }

  var best = try first, rounds_left = patience
  while rounds_left > 0 {
    decreases (best.guesses.size, rounds_left)

    size_before = best.guesses.size
    var draft = copy best
    penalty = later_penalties[rng.below(later_penalties.size)]
    draft.thin_out(grid, penalty, edit rng)
    if draft.complete(grid, goals, size_before, penalty, edit rng) { best = draft }
    rounds_left = if best.guesses.size < size_before { patience } else { rounds_left - 1 }
  }

  best
}

// Adds guesses until every point is right. It returns false once that looks like taking too many.
fn Draft.complete(
  edit self,
  grid: Grid,
  goals: [Goal],
  limit: Size,
  take penalty: F64,
  edit rng: Rng,
) -> Bool {
  claim @guesses.size <= max(limit, old @guesses.size)

  // Some guesses are dropped again, so there are more steps than there's room for.
  for steps_left in reverse 0..2 * (limit - @guesses.size + 2) {
    now = @standing(grid, penalty)
    unsettled = grid.possible.count() - now.right.count()
    if unsettled == 0 { return true }
    if now.best_move(grid, goals, edit rng) is some(move) {
      if @guesses.size >= limit or move.gain * F64(steps_left) < F64(unsettled) { return false }
      @guesses.insert(move.at, move.guess)
    } else {
      // Only points that should have no outcome are wrong, so the guesses have to give them up.
      penalty = F64(grid.possible.count())
    }

    @revise(grid, penalty, edit rng, gain => gain > 0.0)
  }

  false
}

// Drops up to half of the guesses for earning the least, and some others at random.
fn Draft.thin_out(edit self, grid: Grid, penalty: F64, edit rng: Rng) {
  claim @guesses.size <= old @guesses.size

  var gains = List<F64>()
  @revise(grid, penalty, edit rng, gain => {
    gains.push(gain)
    gain > 0.0
  })

  gains.sort_by(gain => gain)
  if rng.choice(gains[..gains.size / 2]) is some(bar) {
    @revise(grid, penalty, edit rng, gain => gain > bar)
  }

  @guesses.retain(_ => rng.chance(survival_chance))
}

// Fits each guess to the others, and drops it unless what it then earns is enough.
fn Draft.revise(edit self, grid: Grid, penalty: F64, edit rng: Rng, is_enough: fn(F64) -> Bool) {
  claim @guesses.size <= old @guesses.size

  for at in reverse 0..@guesses.size {
    before = Move { guess: @guesses.remove(at), at }
    move = @standing(grid, penalty).improve(before, grid, edit rng)
    if is_enough(move.gain) { @guesses.insert(move.at, move.guess) }
  }
}

fn Draft.standing(self, grid: Grid, penalty: F64) -> Standing {
  claim result.reaching.size == @guesses.size + 1

  var reaching = List<BitSet>(), left = copy grid.possible, wrong = BitSet.new()
  for guess in @guesses {
    reaching.push(copy left)
    wrong.add_all(without(in_both(guess.points, left), guess.goal.points))
    left.remove_all(guess.points)
  }

  right = without(without(grid.possible, wrong), without(copy left, @rest))
  reaching.push(left)
  Standing { reaching, right, wrong, penalty }
}

// Grows guesses from points that lack their outcome, if there are any, and returns the best.
fn Standing.best_move(self, grid: Grid, goals: [Goal], edit rng: Rng) -> Move? {
  claim if result is some(move) { move.at < @reaching.size }

  missed = goals.flat_map(goal => without(goal.points, @right).list())
  var best: Move? = none
  for point in rng.sample(missed, tries) {
    invariant if best is some(known) { known.at < @reaching.size }

    var move = Move {
      guess: Guess {
        goal: try goals.first_where(goal => goal.points.has(point)),
        points: BitSet.of([point]),
      },
      at: try @reaching.find_last_where(left => left.has(point)),
    }

    for _ in 0..passes { move = @improve(move, grid, edit rng) }
    if best is some(known) and known.gain >= move.gain { continue }
    best = move
  }

  best
}

// Picks new choices for the guess, and then the best position. Ties are settled by chance here and
// below, which shakes a draft loose.
fn Standing.improve(self, take move: Move, grid: Grid, edit rng: Rng) -> Move {
  require move.at < @reaching.size
  claim result.at < @reaching.size

  move.guess.points = @best_points(move.guess, @reaching[move.at], grid, edit rng)
  prefers_late = rng.chance(0.5)
  for at, left in @reaching {
    gain = @gain(in_both(left, move.guess.points), move.guess.goal)
    if at == 0 or gain > move.gain or gain == move.gain and prefers_late {
      move.at = at
      move.gain = gain
    }
  }

  move
}

// Gives each of the guess's fields in turn the choices that earn something on the points that are
// left for it.
fn Standing.best_points(self, guess: Guess, left: BitSet, grid: Grid, edit rng: Rng) -> BitSet {
  // For each field, this has the points whose choice the guess accepts.
  var accepted =
    grid.holders.map(holders => join_where(holders, held => held.has_any(guess.points)))
  var fields = List.filled_by(accepted.size, field => Size(field))
  rng.shuffle(edit fields)
  for field in fields {
    accepted[field] = grid.possible
    around = in_all(accepted, copy left)
    accepted[field] = join_where(grid.holders[field], held => {
      gain = @gain(in_both(held, around), guess.goal)
      gain > 0.0 or gain == 0.0 and rng.chance(0.5)
    })
  }

  in_all(accepted, grid.possible)
}

// How much more the draft would earn if these points got the goal's outcome.
fn Standing.gain(self, points: BitSet, goal: Goal) -> F64 {
  right = points.count_shared(goal.points)
  wrong = points.count() - right
  F64(right - points.count_shared(@right)) - @penalty * F64(wrong - points.count_shared(@wrong))
}

fn in_all(sets: [BitSet], take points: BitSet) -> BitSet {
  for set in sets { points.retain_all(set) }
  points
}

fn join_where(sets: [BitSet], is_wanted: fn(BitSet) -> Bool) -> BitSet {
  var points = BitSet.new()
  for set in sets {
    if is_wanted(set) { points.add_all(set) }
  }

  points
}
