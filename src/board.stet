// Draws the ring. The picture has everything that decides how the game goes on.
import ./game { Game }
import ./ring { Place }

const card_width = 25

table bowl_picture(puris: Int) -> Str {
  0    => `\_____/`
  1    => `\__o__/`
  else => `\_o_o_/`
}

// The three lines about one friend.
fn card(game: Game, place: Place) -> List<Text> {
  friend = game.ring.friends[place]
  appetite = if friend.is_full() { "FULL" } else { "wants {friend.appetite} more" }
  mouth = if friend.is_chewing() {
    "chewing for {friend.chewing} {"#".repeat(friend.chewing)}"
  } else {
    "mouth empty"
  }

  [
    "[{place + 1}] {friend.person.title} (chews {friend.person.chew_time})",
    "{appetite} (had {game.eaten_by(friend.person)})",
    mouth,
  ]
}

// The cart and its bowls, with arrows for the way that puris travel.
fn cart(game: Game) -> List<Text> {
  bowls = [0, 1, 2, 3, 4].map(place => bowl_picture(game.stage.puris_in(place)))
  face = if game.stage.puris_for_uncle() > 0 { "(^O^)" } else { "(o~o)" }
  [
    `   .-----> ` + bowls[0] + ` ------.`,
    `   |                     v`,
    "{bowls[4]}     {face}     {bowls[1]}",
    `   ^    ____/   \____    |`,
    `   |    | PANI PURI |    |`,
    `   |    |___________|    v`,
    "{bowls[3]}  (O)     (O)  {bowls[2]}",
    `   ^                     |`,
    `   '---------------------'`,
  ]
}

// Two cards, one above the other, with as many lines as the cart has.
fn column(game: Game, upper: Place, lower: Place) -> List<Text> {
  gap: List<Text> = [""]
  gap + card(game, upper) + gap + card(game, lower) + gap
}

fn tally(game: Game) -> Text {
  "Puris: {game.served} served = {game.eaten.sum()} eaten by friends"
    + " + {game.stage.puris_in_bowls()} in bowls + {game.stage.puris_for_uncle()} for Uncle"
}

pub fn draw(game: Game) -> List<Text> {
  var lines = card(game, 0).map(line => " ".repeat(card_width + 5) + line)
  left = column(game, 4, 3)
  right = column(game, 1, 2)
  for row, middle in cart(game) {
    line = "{left[row].pad_end(card_width)}{middle.pad_end(32)}{right[row]}"
    lines.push(line.trim_end())
  }

  lines.push(tally(game))
  lines
}
