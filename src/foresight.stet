// Works out who can force a win. Uncle and the hints both rely on this.
import ./ring { Ring }
import ./turn { Move, Serving, Side, all_moves, all_servings, play }

// Whether a side can be sure to win within some turns, starting with Uncle about to serve.
pub spec fn is_forced(side: Side, ring: Ring, turns: Int) -> Bool {
  decreases (max(turns, 0), 0)

  if turns <= 0 { return false }
  match side {
    :you => every serving: Serving { is_forced_after_serving(side, ring, serving, turns - 1) }
    :uncle => any serving: Serving { is_forced_after_serving(side, ring, serving, turns - 1) }
  }
}

// The same once he has served. `turns` counts the present turn, and `later` never does, so a win
// within `later` is a win within `later + 1` turns.
pub spec fn is_forced_after_serving(side: Side, ring: Ring, serving: Serving, later: Int) -> Bool {
  decreases (max(later, 0), 2)

  match side {
    :you => any move: Move { is_forced_after_move(side, ring, serving, move, later) }
    :uncle => every move: Move { is_forced_after_move(side, ring, serving, move, later) }
  }
}

// And the same once you have moved.
pub spec fn is_forced_after_move(
  side: Side,
  ring: Ring,
  serving: Serving,
  move: Move,
  later: Int,
) -> Bool {
  decreases (max(later, 0), 1)

  turn = play(ring, serving, move)
  if turn.winner is some(winner) { winner == side } else { is_forced(side, turn.ring, later) }
}

data Question { side: Side, ring: Ring, turns: u8 }

// Remembers its answers, since many orders of play lead to the same ring.
pub type Foresight { answers: Map<Question, Bool> }
  claim every asked, answer in @answers { answer == is_forced(asked.side, asked.ring, asked.turns) }

pub fn Foresight.new() -> Foresight { Foresight { answers: Map() } }

// A hungry ring has so many positions that a few games on it would fill gigabytes. This many
// answers take about 50 MB, and the longest search finds about as many.
const answers_to_keep = 1_000_000

// Call this between searches, since one that lost its answers partway would have to repeat itself.
pub fn Foresight.make_room(edit self, limit: Size = answers_to_keep) {
  claim @answers.size <= limit

  if @answers.size > limit { @answers = Map() }
}

pub fn Foresight.wins(edit self, side: Side, ring: Ring, turns: u8) -> Bool {
  claim result == is_forced(side, ring, turns)
  claim terminates
  decreases (Int(turns), 0)

  if turns == 0 { return false }
  question = Question { side, ring, turns }
  if @answers.get(question) is some(known) { return known }

  answer = @search_servings(side, ring, turns - 1)
  @answers[question] = answer
  answer
}

// Uncle needs just one serving that suits him, whether to win or to stop you.
fn Foresight.search_servings(edit self, side: Side, ring: Ring, later: u8) -> Bool {
  claim result == is_forced(side, ring, later + 1)
  claim terminates
  decreases (Int(later), 3)

  suits_uncle = side == :uncle
  for serving in all_servings {
    if @wins_after_serving(side, ring, serving, later) == suits_uncle { return suits_uncle }
  }

  not suits_uncle
}

pub fn Foresight.wins_after_serving(
  edit self,
  side: Side,
  ring: Ring,
  serving: Serving,
  later: u8,
) -> Bool {
  claim result == is_forced_after_serving(side, ring, serving, later)
  claim terminates
  decreases (Int(later), 2)

  suits_you = side == :you
  for move in all_moves {
    if @wins_after_move(side, ring, serving, move, later) == suits_you { return suits_you }
  }

  not suits_you
}

pub fn Foresight.wins_after_move(
  edit self,
  side: Side,
  ring: Ring,
  serving: Serving,
  move: Move,
  later: u8,
) -> Bool {
  claim result == is_forced_after_move(side, ring, serving, move, later)
  claim terminates
  decreases (Int(later), 1)

  turn = play(ring, serving, move)
  if turn.winner is some(winner) { winner == side } else { @wins(side, turn.ring, later) }
}

// Those of the servings after which Uncle is sure to win, this turn or within `later` more.
pub fn Foresight.servings_that_win(
  edit self,
  ring: Ring,
  servings: [Serving],
  later: u8,
) -> List<Serving> {
  claim every serving: Serving {
    result.has(serving)
      == (servings.has(serving) and is_forced_after_serving(:uncle, ring, serving, later))
  }

  var kept = List<Serving>()
  for serving in servings {
    if @wins_after_serving(:uncle, ring, serving, later) { kept.push(serving) }
  }

  kept
}

// Those of the servings after which you can't be sure to win, this turn or within `later` more.
pub fn Foresight.servings_that_hold_you_off(
  edit self,
  ring: Ring,
  servings: [Serving],
  later: u8,
) -> List<Serving> {
  claim every serving: Serving {
    result.has(serving)
      == (servings.has(serving) and not is_forced_after_serving(:you, ring, serving, later))
  }

  var kept = List<Serving>()
  for serving in servings {
    if not @wins_after_serving(:you, ring, serving, later) { kept.push(serving) }
  }

  kept
}

// This lemma and the next let a search stop at the first turn by which the game is decided.
pub proof fn more_turns_never_hurt(
  side: Side,
  ring: Ring,
  serving: Serving,
  fewer: Int,
  more: Int,
) {
  about is_forced_after_serving(side, ring, serving, fewer),
    is_forced_after_serving(side, ring, serving, more)

  require 0 <= fewer <= more

  claim if is_forced_after_serving(side, ring, serving, fewer) {
    is_forced_after_serving(side, ring, serving, more)
  }

  decreases fewer

  if fewer > 0 {
    prove every move: Move {
      if is_forced_after_move(side, ring, serving, move, fewer) {
        is_forced_after_move(side, ring, serving, move, more)
      }
    } by {
      next = play(ring, serving, move).ring
      prove every reply: Serving {
        if is_forced_after_serving(side, next, reply, fewer - 1) {
          is_forced_after_serving(side, next, reply, more - 1)
        }
      } by {
        more_turns_never_hurt(side, next, reply, fewer - 1, more - 1)
      }
    }
  }
}

pub proof fn only_one_side_wins(ring: Ring, serving: Serving, yours: Int, his: Int) {
  about is_forced_after_serving(:you, ring, serving, yours),
    is_forced_after_serving(:uncle, ring, serving, his)

  require yours >= 0, his >= 0

  claim not (is_forced_after_serving(:you, ring, serving, yours)
    and is_forced_after_serving(:uncle, ring, serving, his))

  decreases yours

  if yours > 0 and his > 0 {
    prove every move: Move {
      not (is_forced_after_move(:you, ring, serving, move, yours)
        and is_forced_after_move(:uncle, ring, serving, move, his))
    } by {
      next = play(ring, serving, move).ring
      prove every reply: Serving {
        not (is_forced_after_serving(:you, next, reply, yours - 1)
          and is_forced_after_serving(:uncle, next, reply, his - 1))
      } by {
        only_one_side_wins(next, reply, yours - 1, his - 1)
      }
    }
  }
}
