// The starting rings, from the easiest to the hardest.
import ./ring { Friend, Person, Ring }

// `par` is the fewest turns in which you can be sure to win.
pub table Level | title: Str          | par: u8 {
  after_school  | "After School"      | 3
  office_crowd  | "The Office Crowd"  | 4
  first_rain    | "First Rain"        | 5
  wedding_party | "The Wedding Party" | 6
  closing_time  | "Closing Time"      | 7
}

// Players count the rings from 1.
pub fn Level.number(self) -> Int { Int(self) + 1 }

fn friend(person: Person, wants: u8, chewing: u8 = 0) -> Friend {
  Friend { person, appetite: wants, chewing }
}

// Small changes matter here: most rings are won by any moves at all, or by none.
pub fn Level.ring(self) -> Ring {
  friends = match self {
    :after_school => [
      friend(:chintu, wants: 2, chewing: 1),
      friend(:meera, wants: 4),
      friend(:farhan, wants: 1, chewing: 3),
      friend(:raju, wants: 1),
      friend(:dadi, wants: 2),
    ]
    :office_crowd => [
      friend(:gita, wants: 1, chewing: 4),
      friend(:dadi, wants: 1),
      friend(:raju, wants: 1),
      friend(:meera, wants: 1),
      friend(:zoya, wants: 3, chewing: 1),
    ]
    :first_rain => [
      friend(:gita, wants: 1),
      friend(:chintu, wants: 3),
      friend(:meera, wants: 2),
      friend(:dadi, wants: 1),
      friend(:farhan, wants: 1),
    ]
    :wedding_party => [
      friend(:zoya, wants: 3),
      friend(:raju, wants: 1),
      friend(:chintu, wants: 3),
      friend(:dadi, wants: 1, chewing: 2),
      friend(:gita, wants: 2),
    ]
    :closing_time => [
      friend(:zoya, wants: 2),
      friend(:dadi, wants: 1),
      friend(:farhan, wants: 1),
      friend(:meera, wants: 1),
      friend(:chintu, wants: 4),
    ]
  }

  Ring { friends }
}
