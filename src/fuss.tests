import ./helpers { ring_of }
import ./levels { Level }
import ./turn { Serving }

fn said(chewing: u8, appetite: u8, favorite: Side?, last_favorite: Side?) -> Text {
  game = Game.new(ring_of([chewing; 5], [appetite, 1, 1, 1, 1]))
  plan = Plan { serving: Serving { first: 0, second: 0 }, favorite }
  while_serving(:numbered(:after_school), game, plan, last_favorite).join("\n").trim()
}

test "what he says fits how the game stands" {
  expect said(0, 1, :you, :you).starts_with("\"Chintu, do you chew")
  expect said(0, 0, :you, :you).starts_with("\"Full, Chintu?")
  expect said(0, 1, none, :you).starts_with("\"Chintu, do you chew")
  expect said(0, 1, :uncle, :you).starts_with("\"Arre, was that one meant for me?")
  expect said(0, 1, :uncle, none).starts_with("\"Arre, was that one meant for me?")
  expect said(0, 1, :uncle, :uncle).starts_with("\"I'll eat later")
  expect said(1, 1, :you, :you).starts_with("\"Nobody? Not one mouth?")
}

test "each ring has its own ending, which fits in 80 columns" {
  endings = Level.all.map(level => at_the_end(:numbered(level), :you))
  expect Set.of(endings).size == Level.all.size
  expect endings.all(lines => lines.all(line => line.size < 80))
}
