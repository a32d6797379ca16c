// What Uncle says. It follows from the game so far, so a replay gets the same words.
import unicode/wrapping
import ./foresight { is_forced }
import ./game { Game }
import ./puzzle { Origin }
import ./ring { Person }
import ./turn { Side }
import ./uncle { Plan, sight }

type Mood =
  | busy      // he has nothing to crow about
  | foiling   // he has just seen that he can force a win
  | content   // he saw it earlier
  | cornered  // every mouth is busy

fn mood(game: Game, favorite: Side?, last_favorite: Side?) -> Mood {
  proved require if favorite == :uncle { is_forced(:uncle, game.ring, sight) }

  // He never crows while you could still be sure to win, however slowly.
  claim if result is :foiling | :content {
    every turns: Size { not is_forced(:you, game.ring, turns) }
  }

  if game.ring.is_all_chewing() { return :cornered }
  if favorite != :uncle { return :busy }
  if last_favorite == :uncle { :content } else { :foiling }
}

const foiling_lines: List<Str> = [
  "Arre, was that one meant for me? So sweet. No.",
  "Thirty years at this cart, beta. You think I can't see where a puri is going?",
  "Such a clever plan! Your mother must be so proud. Now, who's next?",
  "Shuffle, shuffle. All this exercise will only make them hungrier.",
  "Worrying about me, at your age! I had a biscuit in the morning.",
]

const content_lines: List<Str> = [
  "I'll eat later, I'll eat later. Guests first.",
  "Look at those cheeks. That is my dinner, right there.",
  "Hungry? Me? I have been smelling the mint all day.",
  "Nearly done, beta. Don't make that face.",
]

const cornered_lines: List<Str> = [
  "Nobody? Not one mouth? Beta, take your finger away from that bowl.",
  "Why is everyone chewing? Why is everyone looking at me?",
  "Five mouths, and not one to spare. Somebody swallow, quickly!",
]

table coaxing(person: Person) -> [Str; 3] {
  :chintu => [
    "Chintu, do you chew them at all, or only post them?",
    "Growing boy, Chintu. Growing in which direction, we'll see.",
    "Chintu, my best customer. One day you will also pay.",
  ]
  :zoya   => [
    "Extra spicy, Zoya. No crying this time.",
    "Zoya, the bus can wait. The puri cannot, it goes soggy.",
    "Gone already, Zoya? I didn't see your hand move.",
  ]
  :meera  => [
    "Meera, all that studying, and so thin. Eat.",
    "More tamarind for Meera. You think I forget?",
    "No photo, Meera, it's leaking! Eat first.",
  ]
  :raju   => [
    "Diet starts Monday, Raju. Is it Monday? No.",
    "Mind the new shirt, Raju. Lean forward, lean forward.",
    "Raju, it's mostly air. Air has no calories.",
  ]
  :farhan => [
    "Farhan, finish the story later. Mouth is for puri.",
    "No onion, Farhan. I know who you're meeting after.",
    "This one is a poem, Farhan. Don't review it, eat it.",
  ]
  :gita   => [
    "Yes, Doctor Gita, it's filtered water. Open wide.",
    "Thirty-two chews, Gita, I know, I know. Start now.",
    "Gita, you look after everyone. Who is looking after you?",
  ]
  :dadi   => [
    "The softest one for you, Dadi. Take your time.",
    "Yes, Dadi, my father's were better. Have one and make sure.",
    "Ten paise in your day, Dadi? For you it's still ten paise.",
  ]
}

fn insisting(person: Person, cue: Int) -> Text {
  lines = [
    "Full, {person.title}? Full is only a feeling.",
    "Last one, {person.title}. The other last one didn't count.",
    "There is always a corner left, {person.title}. Find it.",
  ]
  lines[cue % lines.size]
}

// Speaks to one of the friends whose bowls he has just filled.
fn offer(game: Game, plan: Plan, cue: Int) -> Text {
  friend = game.ring.friends[if cue % 2 == 0 { plan.serving.first } else { plan.serving.second }]
  if friend.is_full() { return insisting(friend.person, cue) }
  lines = coaxing(friend.person)
  lines[cue % lines.size]
}

fn paragraph(text: Str) -> List<Text> { wrapping.at_spaces(text, 76.0, word => F64(word.size)) }
fn spoken(words: Str) -> List<Text> { paragraph("\"{words}\"").map(line => "  {line}") }

// `last_favorite` is the side that he favored a turn ago.
pub fn while_serving(origin: Origin, game: Game, plan: Plan, last_favorite: Side?) -> List<Text> {
  proved require if plan.favorite == :uncle { is_forced(:uncle, game.ring, sight) }

  first_cue = if origin is :numbered(level) { Int(level) } else { 0 }
  cue = first_cue + game.moves
  match mood(game, plan.favorite, last_favorite) {
    :busy => spoken(offer(game, plan, cue))
    :foiling => spoken(foiling_lines[cue % foiling_lines.size])
    :content => spoken(content_lines[cue % content_lines.size])
    :cornered => spoken(cornered_lines[cue % cornered_lines.size])
  }
}

fn words_on_sitting_down(origin: Origin) -> Text {
  :numbered(level) =
    origin else return "You arranged all this just to feed me? ...Arrange it again tomorrow."

  match level {
    :after_school => "Oh. Oh, that's good. Is this what you people have been getting? "
      + "I should be charging more."
    :office_crowd => "Needs salt. Since NOON it has needed salt, and not one of you said a word? "
      + "...You ate them anyway. Silly children."
    :first_rain => "My mother made them on the first day of the rains. She always said that "
      + "she had eaten in the kitchen. ...Ah. She hadn't, had she."
    :wedding_party => "Four hundred weddings I have fed, and this is the first I have eaten at. "
      + "Somebody tell the bride it was a very good wedding."
    :closing_time => "Thirty years I thought the best place was behind the cart. Here, beta, "
      + "take the ladle. Thumb in the top, gently. ...Make me one more."
  }
}

const sitting_down = "Uncle looks at the puri. He looks round for one empty mouth. "
  + "Then he wipes his hands, turns over a crate, and sits down. Crunch."

const washing_up = "Five friends hold their stomachs. Uncle beams, and starts the washing up."
const words_on_winning = "Everyone is full? Then I am full. Go, go, get home safely."

pub fn at_the_end(origin: Origin, winner: Side) -> List<Text> {
  match winner {
    :you => paragraph(sitting_down) + spoken(words_on_sitting_down(origin))
    :uncle => paragraph(washing_up) + spoken(words_on_winning)
  }
}
