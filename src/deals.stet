// The rings that are dealt. Players share them by number, so a deal must never change.
import ./recipe { Recipe }

pub const deals_per_length = 100

// The lengths that deals.txt has.
pub type Length = Int where 3 <= it <= 7
pub type DealNumber = Int where 1 <= it <= deals_per_length

// `moves` is how many the quickest sure win takes.
pub data Deal { moves: Length, number: DealNumber }

// A recipe on each line: the hundred that take 3 moves, then the hundred that take 4, and so on.
const listed: Str = embed "deals.txt"

fn read_line(line: Str) -> Recipe {
  recipe.read(line.words().list()) catch _ { panic("deals.txt has a line that isn't a recipe") }
}

pub fn Deal.recipe(self) -> Recipe {
  read_line(listed.lines()[(@moves - 3) * deals_per_length + @number - 1])
}

pub fn Deal.next(self) -> Deal {
  Deal { moves: @moves, number: @number % deals_per_length + 1 }
}
