// The game's own words: headings, prompts, and the replies to commands. A turn is told by
// story.stet, Uncle's remarks are in fuss.stet, and refusals are in mistake.stet.
import ./advice { Advice }
import ./board
import ./command
import ./game { Game }
import ./levels { Level }
import ./puzzle { Origin, Puzzle }
import ./ring { Ring }
import ./story
import ./turn { Serving, all_moves }

const rules: Str = embed "rules.txt"

pub const undone = "Uncle kindly looks the other way while you take that back."
pub const farewell = "Uncle waves his ladle. \"Come hungry tomorrow!\""

// Not `with_noun`, which would put a comma in the count of a very long game.
fn count_moves(moves: Int) -> Text {
  if moves == 1 { "1 move" } else { "{moves} moves" }
}

fn title(origin: Origin) -> Text {
  match origin {
    :numbered(level) => "Ring {level.number()} of {Level.all.size}: {level.title}"
    :dealt(deal) => "Dealt ring: deal {deal.moves} {deal.number}"
    :own(_) => "Your own ring"
  }
}

pub fn heading(puzzle: Puzzle) -> List<Text> {
  [
    "=== {title(puzzle.origin)} ===",
    "It can be won in {count_moves(puzzle.par)}, whatever Uncle does.",
  ]
}

fn offer_after_win(origin: Origin) -> Text {
  match origin {
    :numbered(_) if origin.next() is none =>
      "That was the last ring. Type rings to pick another, or quit."
    :numbered(_) => "Type next for a harder ring, or again, or quit."
    :dealt(_) => "Type next for another like it, or again, or quit."
    :own(_) => "Type recipe to share this ring, or again, or quit."
  }
}

fn prompt(origin: Origin, game: Game) -> List<Text> {
  match game.stage {
    :your_go(serving) => {
      nudges = [serving.first, serving.second].map(bowl => "nudge {bowl + 1}")
      choices = Set.of(nudges).keys().join(", ")
      ["Move {game.moves + 1}: {choices}, or swap two neighbors, as in swap 1 2."]
    }
    :over(:you, _) => [
      "YOU WIN, in {count_moves(game.moves)}. Uncle has eaten!",
      offer_after_win(origin),
    ]
    :over(:uncle, _) => [
      "UNCLE WINS. Everyone is full, and he still hasn't eaten.",
      "Type undo to take a move back, or again, or quit.",
    ]
    :uncles_go => panic("Uncle serves before the board is shown")
  }
}

pub fn board_and_prompt(origin: Origin, game: Game) -> List<Text> {
  blank: List<Text> = [""]
  blank + board.draw(game) + blank + prompt(origin, game)
}

pub fn hint(found: Advice, serving: Serving) -> Text {
  match found {
    :winning(move, 1) => "Psst: {command.spell(move, serving)}. Now!"
    :winning(move, moves) =>
      "Psst: {command.spell(move, serving)}. You can win in {moves} moves, counting that one."
    :too_late => "Psst: he has you now, whatever you do. Try undo, or again."
    :slow_loss => "Psst: he can force a slow win, but he may miss it. Play on, or try undo."
    :unclear => "Psst: there's no sure win in the next {advice.reach} moves."
  }
}

// A line for each move, saying who would get the puris.
pub fn peek(ring: Ring, serving: Serving) -> List<Text> {
  var lines = all_moves.map(move => {
    outcome = story.summarize(turn.play(ring, serving, move))
    "  {command.spell(move, serving).pad_end(10)}{outcome}"
  })

  lines.dedup()  // Two puris in one bowl make the same nudge.
  lines
}

pub fn list_rings() -> List<Text> {
  more: List<Text> = [
    "For more, deal 5 12 starts the 12th of 100 rings that take 5 moves (3 to 7),",
    "make seats friends of your choice, and recipe shares a ring. See help.",
  ]
  Level.all.map(
    level => "  ring {level.number()}  {level.title.pad_end(19)}can be won in {level.par} moves"
  ) + more
}

pub fn help() -> List<Text> { rules.lines().map(rule => Text(rule)) }
