// The rings that you can start on: where each comes from, and how soon it can be won.
import ./deals { Deal }
import ./foresight { Foresight, is_forced }
import ./levels { Level }
import ./mistake { Mistake }
import ./par { find_par, is_par, max_par }
import ./recipe { Recipe, is_well_seated }
import ./ring { Ring }

pub type Origin =
  | numbered(Level)
  | dealt(Deal)
  | own(Recipe)  // the player's own, from `make` or `invite`

pub fn Origin.ring(self) -> Ring {
  claim is_well_seated(result)

  match self {
    :numbered(level) => level.ring()
    :dealt(deal) => deal.recipe().ring
    :own(recipe) => recipe.ring
  }
}

// The ring that `next` goes to.
pub fn Origin.next(self) -> Origin? {
  match self {
    :numbered(level) => :numbered(try Level.all.get(Int(level) + 1))
    :dealt(deal) => :dealt(deal.next())
    :own(_) => none
  }
}

// Only a Puzzle can be played, and only `judge` makes one.
pub type Puzzle { pub readonly origin: Origin, pub readonly par: Int }
  // 7 is `max_par`, spelled out on purpose, as it is all through this file.
  claim 1 <= @par <= 7 and is_par(@origin.ring(), @par)

// A puzzle, with what was worked out in solving it. Each ring gets a new Foresight, so that memory
// doesn't pile up, even from rings that are refused.
pub data Solved { puzzle: Puzzle, foresight: Foresight }

// Only a ring of the player's own can be refused.
pub spec fn is_playable(origin: Origin) -> Bool {
  origin is not :own(_) or is_forced(:you, origin.ring(), 7)  // 7 is `max_par`
}

// Whether a ring can be played. If it can't, the command that asked chooses the words.
pub type Verdict = playable(Solved) | uncle_wins | no_sure_win

pub fn judge(origin: Origin) -> Verdict {
  claim if is_playable(origin) {
    result is :playable(solved) and solved.puzzle.origin == origin
  } else if is_forced(:uncle, origin.ring(), 7) {  // 7 is `max_par`
    result is :uncle_wins
  } else {
    result is :no_sure_win
  }

  ring = origin.ring()
  var foresight = Foresight.new()
  if find_par(edit foresight, ring) is some(par) {
    return :playable(Solved { puzzle: Puzzle { origin, par }, foresight })
  }

  if origin is not :own(_) { panic("every numbered or dealt ring can be won") }
  if foresight.wins(:uncle, ring, max_par) { :uncle_wins } else { :no_sure_win }
}

// Like `judge`, but fails with `make`'s refusals. An invite has its own, in invite.stet.
pub fn solve(origin: Origin) -> Solved {
  claim if is_playable(origin) {
    succeeds and result.puzzle.origin == origin
  } else if is_forced(:uncle, origin.ring(), 7) {  // 7 is `max_par`
    fails :uncle_wins
  } else {
    fails :no_sure_win
  }

  match judge(origin) {
    :playable(solved) => solved
    :uncle_wins => fail Mistake.uncle_wins
    :no_sure_win => fail Mistake.no_sure_win
  }
}
