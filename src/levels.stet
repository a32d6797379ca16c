// The numbered rings, from the easiest to the hardest.
import ./foresight { Foresight }
import ./par { find_par, is_par }
import ./recipe { is_well_seated }
import ./ring { Friend, Person, Ring }

// `par` is a copy of what `find_par` gives, so that `rings` can list all five without a search. The
// end of this file checks it. Starting a ring still searches, as on any other, since the prover
// needs that for the claim on a Puzzle.
pub table Level | title: Str          | par: u8 {
  after_school  | "After School"      | 3
  office_crowd  | "The Office Crowd"  | 4
  first_rain    | "First Rain"        | 5
  wedding_party | "The Wedding Party" | 6
  closing_time  | "Closing Time"      | 7
}

// Players count the rings from 1.
pub fn Level.number(self) -> Int { Int(self) + 1 }

fn friend(person: Person, wants: u8, chewing: u8 = 0) -> Friend {
  Friend { person, appetite: wants, chewing }
}

// Small changes matter here: most rings are won by any moves at all, or by none.
pub fn Level.ring(self) -> Ring {
  claim is_well_seated(result)

  friends = match self {
    :after_school => [
      friend(:chintu, wants: 2, chewing: 1),
      friend(:meera, wants: 4),
      friend(:farhan, wants: 1, chewing: 3),
      friend(:raju, wants: 1),
      friend(:dadi, wants: 2),
    ]
    :office_crowd => [
      friend(:gita, wants: 1, chewing: 4),
      friend(:dadi, wants: 1),
      friend(:raju, wants: 1),
      friend(:meera, wants: 1),
      friend(:zoya, wants: 3, chewing: 1),
    ]
    :first_rain => [
      friend(:gita, wants: 1),
      friend(:chintu, wants: 3),
      friend(:meera, wants: 2),
      friend(:dadi, wants: 1),
      friend(:farhan, wants: 1),
    ]
    :wedding_party => [
      friend(:zoya, wants: 3),
      friend(:raju, wants: 1),
      friend(:chintu, wants: 3),
      friend(:dadi, wants: 1, chewing: 2),
      friend(:gita, wants: 2),
    ]
    :closing_time => [
      friend(:zoya, wants: 2),
      friend(:dadi, wants: 1),
      friend(:farhan, wants: 1),
      friend(:meera, wants: 1),
      friend(:chintu, wants: 4),
    ]
  }

  Ring { friends }
}

fn is_won_in_par(level: Level) -> Bool {
  claim result == is_par(level.ring(), level.par)

  var foresight = Foresight.new()
  find_par(edit foresight, level.ring()) == Int(level.par)
}

// The prover can't play out a search this large, so the build runs it. The prover sees only the
// list that comes out, so this line is all that ties the claim below to the one above.
const won_in_par: List<Level> = Level.all.filter(is_won_in_par)

// Each ring can be won in the moves that `rings` lists, whatever Uncle does, and in no fewer.
pub proof fn every_ring_can_be_won(level: Level) { claim won_in_par.has(level) }
