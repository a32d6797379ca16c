// One turn: Uncle serves two puris, you make one move, a little time passes, and the puris set off.
import ./ring { Place, Ring, Trip, clockwise, place_count }

// The bowls that Uncle's two puris go into, which may be the same one.
pub data Serving { first: Place, second: Place } where first <= second

pub type Puri = first | second

pub type Move =
  | nudge(Puri)  // sends this puri at once, before the time passes
  | swap(Place)  // the friend here trades places with the next one clockwise

pub type Side = you | uncle

// How a turn came out. The second puri stays in its bowl if the first has ended the game.
pub data Turn { ring: Ring, trip: Trip, next_trip: Trip?, winner: Side? }

pub fn Serving.bowl_of(self, puri: Puri) -> Place {
  match puri {
    :first => @first
    :second => @second
  }
}

// The bowls in the order that their puris set off.
pub fn Serving.in_order(self, move: Move) -> (Place, Place) {
  claim result == (@first, @second) or result == (@second, @first)
  claim if move is :nudge(puri) { result.0 == @bowl_of(puri) }

  if move is :nudge(:second) { (@second, @first) } else { (@first, @second) }
}

fn chew(edit ring: Ring) {
  claim every place in 0..5 {
    before = (old ring).friends[place]
    after = ring.friends[place]
    after.chewing == max(Int(before.chewing) - 1, 0)
      and after.appetite == before.appetite
      and after.person == before.person
  }

  for edit friend in ring.friends {
    if friend.is_chewing() { friend.chewing -= 1 }
  }
}

fn winner_after(ring: Ring, trip: Trip) -> Side? {
  if trip.eaten_at() is none { :you } else if ring.is_all_full() { :uncle } else { none }
}

pub fn play(before: Ring, serving: Serving, move: Move) -> Turn {
  claim never panics
  claim terminates

  // You win exactly when a puri goes all the way round, which takes five busy mouths.
  claim (result.winner == :you) == ((result.next_trip else result.trip).waves == 5)
  claim if result.winner == :you {
    every friend in result.ring.friends { friend.chewing > 0 }
  }

  // Uncle wins exactly when everyone is full first.
  claim if any friend in before.friends { friend.appetite > 0 } {
    (result.winner == :uncle) == every friend in result.ring.friends { friend.appetite == 0 }
  }

  // Both puris set off from the bowls that he chose, unless the first ends the game.
  claim result.trip.bowl == serving.in_order(move).0
  claim match result.next_trip {
    some(next) => next.bowl == serving.in_order(move).1 and result.trip.waves < 5
    none => result.winner is not none
  }

  // Once every mouth is busy, no serving can stop a nudge from winning.
  claim if move is :nudge(_) and before.is_all_chewing() { result.winner == :you }

  var ring = before
  (bowl, next_bowl) = serving.in_order(move)
  if move is :swap(place) {
    ring.friends.swap(place, clockwise(place, 1))
    chew(edit ring)
  }

  trip = ring.send(bowl)
  if winner_after(ring, trip) is some(winner) {
    return Turn { ring, trip, next_trip: none, winner }
  }

  if move is :nudge(_) { chew(edit ring) }
  next_trip = ring.send(next_bowl)
  Turn { ring, trip, next_trip, winner: winner_after(ring, next_trip) }
}

fn list_servings() -> List<Serving> {
  var servings = List<Serving>()
  for first in 0..place_count {
    for second in first..place_count { servings.push(Serving { first, second }) }
  }

  servings
}

pub const all_servings: List<Serving> = list_servings()

pub const all_moves: List<Move> = [
  :nudge(:first),
  :nudge(:second),
  :swap(0),
  :swap(1),
  :swap(2),
  :swap(3),
  :swap(4),
]

// Nobody who goes through these two lists overlooks a choice.
pub proof fn no_choice_is_left_out(serving: Serving, move: Move) {
  claim all_servings.has(serving)
  claim all_moves.has(move)
}
