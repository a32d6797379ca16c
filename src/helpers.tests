import ./ring { Friend, Person, Ring }

// Chintu, Meera, Farhan, Gita and Dadi, who take 1, 2, 3, 4 and 5 turns over a puri.
pub fn ring_of(chewing: [u8; 5], appetites: [u8; 5] = [2; 5]) -> Ring {
  people = [Person.chintu, :meera, :farhan, :gita, :dadi]
  var friends = [Friend { person: :chintu, appetite: 0 }; 5]
  for place, person in people {
    friends[place] = Friend { person, appetite: appetites[place], chewing: chewing[place] }
  }

  Ring { friends }
}

// Where a bowl is drawn, as a line and a column of the board.
const bowl_spots: [(Int, Int); 5] = [(3, 36), (5, 47), (9, 47), (9, 25), (5, 25)]

// How many puris a player would see in each bowl.
pub fn bowls_on(board: [Text]) -> List<Int> {
  bowl_spots.map(((line, column)) => board[line][column..column + 7].count("o"))
}
