// Reads what the player types.
import ./deals { Deal, DealNumber, Length }
import ./levels { Level }
import ./mistake { Mistake }
import ./puzzle { Origin }
import ./recipe
import ./ring { Person, Place, Ring, clockwise, find_person, place_count }
import ./turn { Move, Serving }

// What the player asked for. Whether a move is allowed is settled later.
pub type Command =
  | nudge(Place)
  | swap(Place, Place)
  | hint
  | peek
  | undo
  | again
  | next_ring
  | choose_ring(Origin)
  | invite(coming: Person, going: Person)
  | list_rings
  | recipe
  | board
  | help
  | quit

// A place is named by its number, or by the start of the name of the friend who stands there.
fn find_place(word: Str, ring: Ring) -> Place? {
  if word.to_int() is some(number) {
    return if 1 <= number <= place_count { number - 1 } else { none }
  }

  person = try find_person(word)
  try Place.of(try ring.friends.find_where(friend => friend.person == person))
}

fn find_level(word: Str) -> Level? {
  number = try word.to_int()
  Level.all.first_where(level => level.number() == number)
}

fn find_deal(moves: Str, number: Str) -> Deal? {
  Deal { moves: try Length.of(try moves.to_int()), number: try DealNumber.of(try number.to_int()) }
}

// Returns none unless the words are a make or a deal.
fn find_make_or_deal(words: [Str]) -> Origin? {
  match words {
    ["make", ..] => :own(recipe.read(words[1..]))
    ["deal", moves] => :dealt(find_deal(moves, "1") else fail Mistake.deal_which)
    ["deal", moves, number] => :dealt(find_deal(moves, number) else fail Mistake.deal_which)
    ["deal", ..] => fail Mistake.deal_which
    else => none
  }
}

// Reads just the commands that the program's arguments can be.
pub fn parse_make_or_deal(line: Str) -> Origin? {
  lowered = line.lower_ascii()
  find_make_or_deal(lowered.words().list())
}

pub fn parse(line: Str, ring: Ring) -> Command {
  lowered = line.lower_ascii()
  words = lowered.words().list()
  match words {
    ["nudge" | "n", bowl] => :nudge(find_place(bowl, ring) else fail Mistake.nudge_which)
    ["nudge" | "n", ..] => fail Mistake.nudge_which
    ["swap" | "s", one, other] => :swap(
      find_place(one, ring) else fail Mistake.swap_which,
      find_place(other, ring) else fail Mistake.swap_which,
    )
    ["swap" | "s", ..] => fail Mistake.swap_which
    ["hint" | "h"] => :hint
    ["peek" | "p"] => :peek
    ["undo" | "u"] => :undo
    ["again" | "restart"] => :again
    ["next"] => :next_ring
    ["ring" | "rings"] => :list_rings
    ["ring", number] => :choose_ring(:numbered(find_level(number) else fail Mistake.no_such_ring))
    ["invite", coming, "for", going] => :invite(
      find_person(coming) else fail Mistake.invite_whom,
      find_person(going) else fail Mistake.invite_whom,
    )
    ["invite", ..] => fail Mistake.invite_whom
    ["recipe"] => :recipe
    [] | ["board" | "b"] => :board
    ["help" | "rules" | "?"] => :help
    ["quit" | "q" | "exit"] => :quit
    else => :choose_ring(find_make_or_deal(words) else fail Mistake.unknown_command)
  }
}

pub fn nudge_from(bowl: Place, serving: Serving) -> Move {
  claim succeeds == (bowl == serving.first or bowl == serving.second)
  claim if succeeds { result is :nudge(puri) and serving.bowl_of(puri) == bowl }

  if bowl == serving.first { return :nudge(:first) }
  if bowl == serving.second { return :nudge(:second) }
  fail Mistake.empty_bowl
}

pub fn swap_between(one: Place, other: Place) -> Move {
  claim succeeds == ((one - other).abs() is 1 | 4)
  claim if succeeds {
    result is :swap(place) and [(one, other), (other, one)].has((place, (place + 1) % 5))
  }

  if clockwise(one, 1) == other { return :swap(one) }
  if clockwise(other, 1) == one { return :swap(other) }
  fail Mistake.not_neighbors
}

// What the player would type to make a move.
pub fn spell(move: Move, serving: Serving) -> Text {
  match move {
    :nudge(puri) => "nudge {serving.bowl_of(puri) + 1}"
    :swap(place) => "swap {place + 1} {clockwise(place, 1) + 1}"
  }
}
