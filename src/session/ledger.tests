// Audits each printed board against a count that's kept from the printed story. The count shares no
// code with the game, so that one slip can't change both.
import ../command
import ../helpers { bowls_on }
import ../levels { Level }
import ../ring { Person }
import ../session { hinted, opening_of, playing }
import ../turn { Move }

// The count that a player could keep on paper, from the story alone.
data Ledger {
  served: Int = 0,
  bowls: List<Int> = [0, 0, 0, 0, 0],
  had: [Int; Person.all.size] = [0; Person.all.size],
  uncle_had: Int = 0,
}

fn Ledger.read(edit self, line: Str) {
  bowls = line.bytes.filter(byte => byte.is_digit()).map(digit => Int(digit) - Int('1'))
  if line.starts_with("Uncle drops") {
    @served += 2
    for bowl in bowls {
      @bowls[bowl] += if line.contains("both") { 2 } else { 1 }
    }
  } else if line.starts_with("  Bowl ") {
    @bowls[bowls[0]] -= 1
    if line.ends_with("> UNCLE!") { @uncle_had += 1 }
    for person in Person.all {
      if line.ends_with("{person.title} eats it.") { @had[Int(person)] += 1 }
    }
  }
}

// A card's name is on the line above its appetite, and in the same column.
fn appetite_line(board: [Text], person: Person) -> Text {
  row = board.find_where(line => line.contains("] {person.title} (")) else panic("no card")
  column = board[row].cut_text("] {person.title} (").0.size - 2
  board[row + 1][column..]
}

// Reads what the game printed, and expects the board at the end of it to agree with the ledger.
fn Ledger.audit(edit self, level: Level, printed: [Text]) {
  for line in printed { @read(line) }
  end = printed.find_where(line => line.starts_with("Puris: ")) else panic("no board")
  board = printed[end - 12..end + 1]
  expect bowls_on(board) == @bowls
  expect board[12]
    == "Puris: {@served} served = {@had.sum()} eaten by friends"
      + " + {@bowls.sum()} in bowls + {@uncle_had} for Uncle"

  var is_all_full = true
  for friend in level.ring().friends {
    had = @had[Int(friend.person)]
    wants = Int(friend.appetite) - had
    appetite = if wants > 0 { "wants {wants} more" } else { "FULL" }
    expect appetite_line(board, friend.person).starts_with("{appetite} (had {had})")
    if wants > 0 { is_all_full = false }
  }

  expect printed.any(line => line.starts_with("YOU WIN")) == (@uncle_had == 1)
  expect printed.any(line => line.starts_with("UNCLE WINS")) == is_all_full
}

// Follows some hints, and then makes the chosen moves. Returns the last lines that were printed.
fn audit_game(level: Level, hints: Int, moves: [Move]) -> Text {
  ring = "ring {level.number()}"
  var session = playing(ring), printed = opening_of(ring)
  var ledger = Ledger {}
  ledger.audit(level, printed)
  for played in 0..hints + moves.size {
    :your_go(serving) = session.game.stage else break
    line = if played < hints {
      hinted(edit session)
    } else {
      command.spell(moves[played - hints], serving)
    }

    printed = session.respond(line)
    ledger.audit(level, printed)
  }

  printed.join("\n")
}

test "every board agrees with the story, in a game that's won and one that's lost" {
  level = each(Level.all)
  expect audit_game(level, level.par, []).contains("YOU WIN")
  expect audit_game(level, 0, [Move.swap(1); 12]).contains("UNCLE WINS")
}

test "every board agrees with the story, in any game" (level: Level, moves: [Move; 12]) {
  set_time_limit(120s)
  _ = audit_game(level, 0, moves)
}
