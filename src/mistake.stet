// The reasons for refusing a line, and what the player is told for each.
import ./par { max_par }
import ./ring { Person }

pub type Mistake =
  | unknown_command
  | nudge_which
  | swap_which
  | empty_bowl
  | not_neighbors
  | game_over
  | nothing_to_undo
  | no_such_ring
  | make_whom
  | out_of_range
  | uncle_wins
  | no_sure_win
  | deal_which
  | invite_whom
  | already_in_ring
  | not_in_ring
  | too_much_to_chew(coming: Person, going: Person, chewing: u8)  // as the ring started
  | lets_uncle_win(coming: Person, going: Person)

pub fn Mistake.message(self) -> Text {
  match self {
    :unknown_command => "Uncle didn't catch that. Try nudge 3, swap 1 2, or help."
    :nudge_which => "Say which bowl, by its number or its friend's name, as in: nudge 3"
    :swap_which => "Say which two friends, by number or by name, as in: swap 1 2"
    :empty_bowl => "That bowl is empty. Nudge one that has a puri in it."
    :not_neighbors => "Only two friends who stand next to each other can swap."
    :game_over => "This game is over. Try undo, again, rings or quit."
    :nothing_to_undo => "You haven't made a move yet."
    :no_such_ring => "There's no such ring. Type rings to see them all."
    :make_whom => "Name five different friends, as in: make c:2:1 m:4 f:1:3 r:1 d:2"
    :out_of_range => "Appetites go from 1 to 9, and chewing from 0 to the friend's chews number."
    :uncle_wins => "Uncle can fill them all up first. Try bigger appetites."
    :no_sure_win => "There's no sure win in {max_par} moves. Try slower chewers."
    :deal_which => "Say the moves, 3 to 7, and the deal, 1 to 100, as in: deal 5 12"
    :invite_whom => "Say who comes and who goes, as in: invite gita for raju"
    :already_in_ring => "Invite someone who isn't in the ring yet."
    :not_in_ring => "Only someone in the ring can give up a place."
    :too_much_to_chew(coming, going, chewing) => "{going.title} started chewing for {chewing}, "
      + "and {coming.title} only chews {coming.chew_time}. Try another invite."
    :lets_uncle_win(coming, going) =>
      "With {coming.title} for {going.title}, Uncle can fill them all up first. Try another invite."
  }
}
