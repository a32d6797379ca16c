// A game in progress: whose go it is, and where every puri has got to.
import ./ring { Person, Place, Ring }
import ./turn { Move, Serving, Side, Turn, play }

pub type Stage =
  | uncles_go
  | your_go(Serving)
  | over(winner: Side, leftover: Place?)  // with the bowl of a puri that never set off

pub fn Stage.puris_in(self, bowl: Place) -> Int {
  match self {
    :uncles_go => 0
    :your_go(serving) => [serving.first, serving.second].count(place => place == bowl)
    :over(_, leftover) => if leftover == bowl { 1 } else { 0 }
  }
}

pub fn Stage.puris_in_bowls(self) -> Int {
  @puris_in(0) + @puris_in(1) + @puris_in(2) + @puris_in(3) + @puris_in(4)
}

pub fn Stage.puris_for_uncle(self) -> Int {
  if self is :over(:you, _) { 1 } else { 0 }
}

pub type Game {
  pub readonly ring: Ring,
  pub readonly stage: Stage,
  pub readonly moves: Int,
  pub readonly served: Int,
  pub readonly eaters: List<Person>,  // an entry for each puri that a friend has eaten
}
  // Every puri is in a bowl, in a friend or in Uncle.
  claim @served == @stage.puris_in_bowls() + @eaters.size + @stage.puris_for_uncle()
  // He serves two for every move that you get.
  claim @served == 2 * (@moves + if @stage is :your_go(_) { 1 } else { 0 })

pub fn Game.new(ring: Ring) -> Game {
  Game { ring, stage: :uncles_go, moves: 0, served: 0, eaters: [] }
}

pub fn Game.eaten_by(self, person: Person) -> Int { @eaters.count(eater => eater == person) }

pub fn Game.serve(edit self, serving: Serving) {
  require @stage is :uncles_go
  claim @stage == :your_go(serving) and @ring == old @ring

  @served += 2
  @stage = :your_go(serving)
}

pub fn Game.make_move(edit self, move: Move) -> Turn {
  require @stage is :your_go(_)
  claim old @stage is :your_go(serving) and result == play(old @ring, serving, move)
  claim @ring == result.ring and @moves == old @moves + 1
  claim match @stage {
    :uncles_go => result.winner is none
    :over(winner, _) => result.winner == winner
    :your_go(_) => false
  }

  :your_go(serving) = @stage else panic("it's your go")
  turn = play(@ring, serving, move)
  if turn.trip.eaten_at() is some(place) { @eaters.push(turn.ring.friends[place].person) }
  if turn.next_trip?.eaten_at() is some(place) { @eaters.push(turn.ring.friends[place].person) }

  leftover: Place? = if turn.next_trip is none { serving.in_order(move).1 } else { none }
  @stage = if turn.winner is some(winner) { :over(winner, leftover) } else { :uncles_go }
  @ring = turn.ring
  @moves += 1
  turn
}
