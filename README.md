# Uncle Hasn't Eaten

A board game for the terminal. Uncle has been serving pani puri since noon, and hasn't had one
himself. Get all five of your friends chewing at once, and a puri will go from hand to hand right
round the ring and back to him. He wins if he fills everyone up first, and he looks seven turns ahead.

```
                              [1] Chintu (chews 1)
                              wants 2 more (had 0)
                              chewing for 1 #
                            .-----> \_o_o_/ ------.
[5] Dadi (chews 5)          |                     v      [2] Meera (chews 2)
wants 2 more (had 0)     \_____/     (o~o)     \_____/   wants 4 more (had 0)
mouth empty                 ^    ____/   \____    |      mouth empty
                            |    | PANI PURI |    |
[4] Raju (chews 2)          |    |___________|    v      [3] Farhan (chews 3)
wants 1 more (had 0)     \_____/  (O)     (O)  \_____/   wants 1 more (had 0)
mouth empty                 ^                     |      chewing for 3 ###
                            '---------------------'
Puris: 2 served = 0 eaten by friends + 2 in bowls + 0 for Uncle
```

## Running it

    stet build
    tmp/main                               # starts on the first of five rings
    tmp/main 4                             # starts on the fourth
    tmp/main deal 5 12                     # starts on one of 500 dealt rings
    tmp/main make c:2:1 m:4 f:1:3 r:1 d:2  # starts on your own

Each turn Uncle puts two puris in the bowls, and you make one move. Then every "chewing for" count
drops by 1, and the puris set off clockwise. Anyone chewing waves a puri on. The first empty mouth
eats it, and is busy for as many turns as that friend's "chews" number.

| Type | To |
|-|-|
| `nudge 1` | send a puri from bowl 1 at once, before the counts drop |
| `swap 5 1`, `swap dadi chintu` | have two neighbors trade places, while the bowls stay put |
| `peek` | see who would eat after each possible move |
| `hint` | be told the quickest sure win, or that it's too late |
| `undo`, `again` | take back a move, or restart the ring |
| `next`, `rings`, `ring 3` | go to another ring |
| `deal 5 12` | start number 12 of the 100 rings that take 5 moves to win, or any length from 3 to 7 |
| `make chintu:2:1 meera:4 farhan:1:3 raju:1 dadi:2` | seat five friends, each with an appetite and any turns still to chew |
| `invite gita for raju` | start this ring over as your own, with Gita standing in for Raju |
| `recipe` | see the `make` line for this ring, to share it |
| `board`, `help`, `quit` | see the ring, see [the rules](src/rules.txt), or leave |

An invited friend takes the place, the appetite and the turns still to chew that the other started
with, and brings their own chews number. An invite is refused, with the reason, if those turns
are more than the newcomer's chews number, or the new ring has no sure win in seven moves.

A hint looks ten turns ahead, counting the one that you're about to move in. If Uncle can force a win
within eight, it says that he has you, and he does. If his quickest takes nine or ten, that's further
than he can see, so it says that he may miss it, and you may as well play on.

## What's proved
- A puri passes exactly the friends who are chewing, up to the first who isn't. That friend eats it,
  and it changes nobody else. It reaches Uncle exactly when all five are chewing.
- After a swap, just those two neighbors trade places, the chewing goes by, and the puris set off,
  lower bowl first. After a nudge, that puri goes first, then the chewing, and then the other puri.
  Each puri meets the ring as the step before left it, and the turn changes nothing else.
- You win exactly when a puri passes all five. Uncle wins exactly when everyone is full first.
- The number of puris served always equals those in bowls, in friends and in Uncle, and is two for
  each move that you get. A bowl loses only the puris that set off from it, so a leftover one is
  where Uncle served it.
- Each puri is counted against the friend that it stopped at, and each friend's appetite has fallen
  by just that count, until they're full.
- A line that the game doesn't understand, or that isn't allowed, changes nothing. Any other is
  obeyed. A nudge or a swap plays that one turn. Undo restores the game as it was a move ago, as far
  back as the start. `again`, `next`, `ring`, `deal`, `make` and `invite` start the ring that was
  asked for. No other command touches the game, and only `quit` ends the visit.
- Which ring a deal starts depends on its two numbers alone. Finding that ring in the list of 500 is
  only tested, and so is that `deal 5` takes five moves.
- A refused `make`, `deal` or `invite` leaves the game, and what you can undo, untouched.
- Once its words are read, a `make` is refused exactly when it doesn't name five different friends,
  or a number is out of range, or Uncle can force a win in seven turns, or you can't in seven moves,
  and for the first of those reasons. Otherwise everyone stands as they were described.
- An invite changes just that one friend, in the ring as it started. The newcomer has the same place,
  appetite and chewing, the other four start as they did before, and the ring is your own.
- Once its words are read, an `invite` is refused exactly when the one who's coming is in the ring,
  or the one who's going isn't, or the chewing is more than the newcomer's chews number, or you
  can't force a win in seven moves, and for the first of those reasons. It's put down to Uncle
  exactly when he can force a win in seven turns. A refusal that names two friends has the right two,
  and any chewing in it is what the one who's going started with. That this refusal is then printed,
  and in what words, is only tested.
- The search for forced wins ends, and gives the right answer over every serving and every move.
- Every ring that starts, whether numbered, dealt or your own, has five different people, with
  numbers that `make` allows. It can be won in the number of moves that's announced, whatever Uncle
  does, and no quicker win is sure.
- No other serving would let Uncle force a win sooner, or hold off yours longer, within seven turns.
  Among equally good ones, he leaves you the fewest moves that win soonest, then fills people up the
  most, and then takes the lowest bowls. So the same position always gets the same serving, even
  after an undo.
- A hinted move wins in as many moves as the hint counts, whatever Uncle does, and no move is sure
  to win sooner. A hint says that he has you exactly when Uncle can force a win within eight turns,
  and warns of a slow win exactly when his quickest takes nine or ten. It does neither while you can
  still force a win. That `hint` asks about the position that you're in is only tested.
- From a position where a hint says that he has you, the servings that Uncle really chooses beat
  every way of playing on.
- Uncle is never in the mood to crow while you can still force a win, however slow.

## Where the proofs stop
- They begin once a line has been read as a command, and end at the game's state, the hint's
  answer and Uncle's mood. Nothing that's printed is proved.
- That a numbered or dealt ring has a sure win at all is checked each time that it starts, and the
  program would stop if it hadn't.
- The numbers of moves that `rings` lists are checked during the build, by running the proved search
  on those five rings, and `stet prove` fails unless all five are right. The one line that runs this
  check, `won_in_par` in src/levels.stet, isn't itself proved. It's the line that stet calls slow.
- They don't rule out a crash or a hang. Only playing a turn is proved never to crash, and only that
  and the search are proved to end.

## What's only tested
- In every game that can be played on a numbered ring, a hint has an answer, you never win after it
  has warned of a slow win, and play goes in circles only if you keep passing up a sure win.
  Looking further ahead would never have saved him a game. None of that is promised on other rings.
- Each of the 500 deals takes the moves that its name says, has a trap, and is accepted by `make`.
  No two are alike, even turned round the cart, none is a numbered ring, each hundred uses all seven
  friends, and none has changed.
- A recipe reads back as the same ring: for every friend, place and pair of numbers, for every
  numbered and dealt ring, and for random ones. That it then gets the same servings is proved above.
- The slowest hint that we could find comes within five seconds. It takes about one. No search is
  carried over from ring to ring. Measured by hand, long games on the hungriest rings take 90 MB.
- A game of 30,000 moves fits in 100 MB, and can be undone to its start. Measured by hand, it takes
  5 MB. The compiler checks that what undo keeps for a move has a fixed size, about 130 bytes.
- Every invite on seven rings, and in random games on dealt ones, prints the new ring or the true
  reason, with the right names and numbers.
- The printed bowls, appetites, "had" counts and tally agree with a count that's kept from the
  printed story of each turn, in games that are won, lost or played at random.
- Nothing is hidden: changing any friend, or the serving, changes the printed board.
- What hints and peek print, including the number of moves, "he has you", "slow win", "no sure win",
  and moves that end the game.
- A one-word command that the game suggests is one that it takes.
- Reading commands and arguments, the exit codes, and the wording, including which of his lines Uncle says.
