// A game in progress: whose go it is, and where every puri has got to.
import ./ring { Person, Place, Ring, Trip, has_five_people }
import ./turn { Move, Serving, Side, Turn, ring_for_first_puri, play, ring_for_second_puri }

spec fn one_if(condition: Bool) -> Int {
  if condition { 1 } else { 0 }
}

pub type Stage =
  | uncles_go
  | your_go(Serving)
  | over(winner: Side, leftover: Place?)  // with the bowl of a puri that never set off

pub fn Stage.puris_in(self, bowl: Place) -> Int {
  claim result == match self {
    :your_go(serving) => one_if(serving.first == bowl) + one_if(serving.second == bowl)
    :over(_, some(place)) => one_if(place == bowl)
    :uncles_go | :over(_, none) => 0
  }

  match self {
    :uncles_go => 0
    :your_go(serving) => [serving.first, serving.second].count(place => place == bowl)
    :over(_, leftover) => if leftover == bowl { 1 } else { 0 }
  }
}

pub fn Stage.puris_in_bowls(self) -> Int {
  @puris_in(0) + @puris_in(1) + @puris_in(2) + @puris_in(3) + @puris_in(4)
}

pub fn Stage.puris_for_uncle(self) -> Int {
  if self is :over(:you, _) { 1 } else { 0 }
}

// How many puris each Person has eaten.
pub type Eaten = [Size; Person.all.size]

pub type Game {
  pub readonly start: Ring,
  pub readonly ring: Ring,
  pub readonly stage: Stage,
  pub readonly moves: Int,
  pub readonly served: Int,
  pub readonly eaten: Eaten,
}
  // Every puri is in a bowl, in a friend or in Uncle.
  claim @served == @stage.puris_in_bowls() + @eaten.sum() + @stage.puris_for_uncle()
  // He serves two for every move that you get.
  claim @served == 2 * (@moves + if @stage is :your_go(_) { 1 } else { 0 })
  // Wherever a friend now stands, their appetite has fallen by just the puris counted against them.
  claim if has_five_people(@start) {
    has_five_people(@ring) and appetites_agree(@start, @ring, @eaten)
  }

spec fn appetites_agree(start: Ring, now: Ring, eaten: Eaten) -> Bool {
  every friend in now.friends {
    any was in start.friends {
      was.person == friend.person
        and friend.appetite == max(Int(was.appetite) - eaten[Int(friend.person)], 0)
    }
  }
}

// Whether a puri that was sent into this ring stopped at this person.
spec fn stops_at(person: Person, ring: Ring, trip: Trip) -> Bool {
  trip.waves < 5 and ring.friends[(trip.bowl + trip.waves) % 5].person == person
}

pub fn Game.new(ring: Ring) -> Game {
  claim result.ring == ring and result.start == ring
  claim result.stage == :uncles_go and result.moves == 0
  claim every person: Person { result.eaten_by(person) == 0 }

  Game { start: ring, ring, stage: :uncles_go, moves: 0, served: 0, eaten: [0; Person.all.size] }
}

pub fn Game.eaten_by(self, person: Person) -> Int { @eaten[Int(person)] }

pub fn Game.serve(edit self, serving: Serving) {
  require @stage is :uncles_go
  claim @stage == :your_go(serving) and @ring == old @ring
  claim @moves == old @moves and @eaten == old @eaten and @start == old @start

  @served += 2
  @stage = :your_go(serving)
}

pub fn Game.make_move(edit self, move: Move) -> Turn {
  require @stage is :your_go(_)
  claim old @stage is :your_go(serving) and result == play(old @ring, serving, move)
  claim @ring == result.ring and @moves == old @moves + 1
  claim match @stage {
    :uncles_go => result.winner is none
    :over(winner, _) => result.winner == winner
    :your_go(_) => false
  }

  claim @start == old @start

  // Each bowl loses just the puris that set off from it, so a leftover one is where he served it.
  claim every bowl: Place {
    gone = one_if(result.trip.bowl == bowl) + one_if(result.next_trip?.bowl == bowl)
    @stage.puris_in(bowl) == (old @stage).puris_in(bowl) - gone
  }

  // Each puri is counted against the friend that it stopped at, or else against Uncle.
  claim every person: Person {
    has_first = stops_at(person, ring_for_first_puri(old @ring, move), result.trip)
    has_second = result.next_trip is some(next)
      and stops_at(person, ring_for_second_puri(old @ring, move, result.trip), next)
    @eaten_by(person) == (old self).eaten_by(person) + one_if(has_first) + one_if(has_second)
  }

  claim @stage.puris_for_uncle()
    == one_if(result.trip.waves == 5) + one_if(result.next_trip?.waves == 5)

  :your_go(serving) = @stage else panic("it's your go")
  turn = play(@ring, serving, move)

  // Only a swap moves anyone, so nobody comes to stand in two places.
  prove every place in 0..5 {
    turn.ring.friends[place].person == ring_for_first_puri(@ring, move).friends[place].person
  }

  prove if has_five_people(@ring) { has_five_people(ring_for_first_puri(@ring, move)) }
  prove if has_five_people(@ring) { has_five_people(turn.ring) }

  if turn.trip.eaten_at() is some(place) { @eaten[Int(turn.ring.friends[place].person)] += 1 }
  if turn.next_trip?.eaten_at() is some(place) { @eaten[Int(turn.ring.friends[place].person)] += 1 }

  // Each friend's appetite agreed with their count where they stood once the move was made.
  prove if has_five_people(@start) {
    appetites_agree(@start, ring_for_first_puri(@ring, move), old @eaten)
  }

  prove if has_five_people(@start) {
    every place in 0..5 {
      was = ring_for_first_puri(@ring, move).friends[place]
      eaten = @eaten[Int(was.person)] - (old @eaten)[Int(was.person)]
      eaten >= 0 and turn.ring.friends[place].appetite == max(Int(was.appetite) - eaten, 0)
    }
  }

  leftover: Place? = if turn.next_trip is none { serving.in_order(move).1 } else { none }
  @stage = if turn.winner is some(winner) { :over(winner, leftover) } else { :uncles_go }
  @ring = turn.ring
  @moves += 1
  turn
}
