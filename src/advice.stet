// Hints for the player.
import ./foresight { Foresight, is_forced_after_move, is_forced_after_serving }
import ./ring { Ring }
import ./turn { Move, Serving, all_moves }
import ./uncle

// How many moves a hint looks ahead. That's enough to settle any game on a numbered ring.
pub const reach = 10

pub type Advice =
  | winning(move: Move, moves: Int)  // `moves` counts the one that you're about to make
  | too_late                         // Uncle can force a win, and he will
  | slow_loss                        // he can force one, but it's so far off that he may miss it
  | unclear

pub fn advise(edit foresight: Foresight, ring: Ring, serving: Serving) -> Advice {
  claim match result {
    // The move wins whatever Uncle does, and no move is sure to win sooner.
    :winning(move, moves) => 1 <= moves <= 10
      and is_forced_after_move(:you, ring, serving, move, moves - 1)
      and every later in 0..moves - 1 { not is_forced_after_serving(:you, ring, serving, later) }
    // It never gives up on a game that you could still be sure to win, however slowly.
    :too_late | :slow_loss => every later: Size {
      not is_forced_after_serving(:you, ring, serving, later)
    }
    :unclear => every later in 0..10 { not is_forced_after_serving(:you, ring, serving, later) }
  }

  // It says that Uncle has you exactly when he can force a win within eight turns, counting this
  // one, and warns of a slow win exactly when his quickest takes nine or ten.
  claim (result == :too_late) == is_forced_after_serving(:uncle, ring, serving, 7)
  claim (result is :too_late | :slow_loss) == is_forced_after_serving(:uncle, ring, serving, 9)

  // Once it says that he has you, he really does, however you play on.
  claim if result == :too_late {
    any later in 0..10 { uncle.really_wins(ring, serving, later) }
  }

  for later in 0..reach {
    invariant every sooner in 0..later {
      not is_forced_after_serving(:you, ring, serving, sooner)
        and not is_forced_after_serving(:uncle, ring, serving, sooner)
    }

    for at, move in all_moves {
      invariant every tried in all_moves[..at] {
        not is_forced_after_move(:you, ring, serving, tried, later)
      }

      if foresight.wins_after_move(:you, ring, serving, move, u8(later)) {
        prove is_forced_after_serving(:you, ring, serving, later)
        return :winning(move, later + 1)
      }
    }

    if foresight.wins_after_serving(:uncle, ring, serving, u8(later)) {
      // He has already served for this turn, so his sight only has to cover the later ones.
      if later > uncle.sight { return :slow_loss }
      proof uncle.takes_a_win_in_sight(ring, serving, later)
      return :too_late
    }
  }

  :unclear
}
