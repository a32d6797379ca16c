// Reads the player's lines and prints the game's. The rules are all in other modules.
import cli
import io
import ./command
import ./levels { Level }
import ./mistake { Mistake }
import ./puzzle { Origin }
import ./session

const title = """
  UNCLE HASN'T EATEN
  Uncle has been serving pani puri since noon, and hasn't had one himself.
  An empty mouth eats what reaches it, and anyone chewing waves it on. So get
  all five mouths busy at once, and a puri will go right round and back to him.
  He wins if everyone is full first.

  After your move, every "chewing for" count drops by 1 and the puris set off.
  A nudge sends one off before that. A swap moves friends, but not their bowls.
  Type help for the rules, peek to see what each move does, or hint if stuck.

  """

type RingNumber = Int where 1 <= it <= 5

// Plays Uncle Hasn't Eaten, a board game at a pani puri cart.
// In place of RING, give a command that starts one, such as `deal 5 12` or
// `make c:2:1 m:4 f:1:3 r:1 d:2`. In the game, `recipe` shares a ring.
data Options {
  ring: RingNumber = 1,  // the ring to start on, from 1 to 5
}

Options is cli.Cli { ring as "RING" }

fn print_lines(lines: [Text]) {
  for line in lines { Console.print(line) }
}

// A make or a deal is read as if it had been typed, so that it's refused in the same words.
fn origin_from_arguments() -> Origin {
  line = Env.args().map(argument => "{argument}").join(" ")
  if command.parse_make_or_deal(line) is some(origin) { return origin }
  :numbered(Level.all[cli.read<Options>("uncle").ring - 1])
}

fn main() -> u8 {
  var (visit, opening) = session.start(origin_from_arguments()) catch e {
    match e {
      cli.Error(error) => return cli.report(error)
      Mistake(mistake) => {
        io.print_error(mistake.message())
        return 2
      }
    }
  }

  Console.print(title)
  print_lines(opening)

  var input = io.stdin()
  while not visit.has_left {
    next = input.read_line() catch e { return io.report(1, "uncle: {e}") }
    line = next else break
    Console.print("")
    print_lines(visit.respond(line.utf8_lossy()))
  }

  0
}
