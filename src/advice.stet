// Hints for the player.
import ./foresight { Foresight, is_forced_after_move, is_forced_after_serving }
import ./ring { Ring }
import ./turn { Move, Serving, all_moves }
import ./uncle

// How many moves a hint looks ahead. That's enough to settle any game on a numbered ring.
pub const reach = 10

pub type Advice =
  | winning(move: Move, moves: Int)  // `moves` counts the one that you're about to make
  | too_late                         // Uncle can force a win, and he will
  | slow_loss                        // he can force one, but it's so far off that he may miss it
  | unclear

// Whether Uncle can force a win within `turns`, counting the one that he has just served for.
spec fn uncle_can_win_within(ring: Ring, serving: Serving, turns: Int) -> Bool {
  is_forced_after_serving(:uncle, ring, serving, turns - 1)
}

pub fn advise(edit foresight: Foresight, ring: Ring, serving: Serving) -> Advice {
  // These claims spell out two limits on purpose, so that changing a constant breaks them. 10 is
  // `reach`, and 8 is this turn plus Uncle's `sight`.
  claim match result {
    // The move wins whatever Uncle does, and no move is sure to win sooner.
    :winning(move, moves) => 1 <= moves <= 10
      and is_forced_after_move(:you, ring, serving, move, moves - 1)
      and every later in 0..moves - 1 { not is_forced_after_serving(:you, ring, serving, later) }
    // It never gives up on a game that you could still be sure to win, however slowly.
    :too_late | :slow_loss => every later: Size {
      not is_forced_after_serving(:you, ring, serving, later)
    }
    :unclear => every later in 0..10 { not is_forced_after_serving(:you, ring, serving, later) }
  }

  // It says that Uncle has you exactly when he can force a win within eight turns, counting this
  // one, and warns of a slow win exactly when his quickest takes nine or ten.
  claim (result == :too_late) == uncle_can_win_within(ring, serving, 8)
  claim (result is :too_late | :slow_loss) == uncle_can_win_within(ring, serving, 10)

  // Once it says that he has you, he really does, however you play on.
  claim if result == :too_late {
    any later in 0..10 { uncle.really_wins(ring, serving, later) }
  }

  for later in 0..reach {
    invariant every sooner in 0..later {
      not is_forced_after_serving(:you, ring, serving, sooner)
        and not is_forced_after_serving(:uncle, ring, serving, sooner)
    }

    for at, move in all_moves {
      invariant every tried in all_moves[..at] {
        not is_forced_after_move(:you, ring, serving, tried, later)
      }

      if foresight.wins_after_move(:you, ring, serving, move, u8(later)) {
        prove is_forced_after_serving(:you, ring, serving, later)
        return :winning(move, later + 1)
      }
    }

    if foresight.wins_after_serving(:uncle, ring, serving, u8(later)) {
      // He has already served for this turn, so his sight only has to cover the later ones.
      if later > uncle.sight { return :slow_loss }
      proof uncle.takes_a_win_in_sight(ring, serving, later)
      return :too_late
    }
  }

  :unclear
}
