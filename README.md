# Uncle Hasn't Eaten

This is a board game for one player, in the terminal. Uncle has been serving pani puri since noon,
and hasn't had one himself. Get all five of your friends chewing at once, and a puri will go from
hand to hand right round the ring and back to him. He wins if he fills everyone up first, and he
looks seven turns ahead.

## Building it

You need the Stet toolchain. Build the game, and then start it in one of these ways.

    stet build
    tmp/main                               # starts on the first of five rings
    tmp/main 4                             # starts on the fourth
    tmp/main deal 5 12                     # starts on one of 500 dealt rings
    tmp/main make c:2:1 m:4 f:1:3 r:1 d:2  # starts on your own

## Playing it

Each turn Uncle puts two puris in the bowls, and you make one move. Then every "chewing for" count
drops by 1, and the puris set off clockwise. Anyone chewing waves a puri on. The first empty mouth
eats it, and is busy for as many turns as that friend's "chews" number.

This is what `tmp/main` prints after its title. The two lines that you type are marked here with `>`.

```
=== Ring 1 of 5: After School ===
It can be won in 3 moves, whatever Uncle does.

Uncle drops both puris into bowl 1.
  "Chintu, do you chew them at all, or only post them?"

                              [1] Chintu (chews 1)
                              wants 2 more (had 0)
                              chewing for 1 #
                            .-----> \_o_o_/ ------.
[5] Dadi (chews 5)          |                     v      [2] Meera (chews 2)
wants 2 more (had 0)     \_____/     (o~o)     \_____/   wants 4 more (had 0)
mouth empty                 ^    ____/   \____    |      mouth empty
                            |    | PANI PURI |    |
[4] Raju (chews 2)          |    |___________|    v      [3] Farhan (chews 3)
wants 1 more (had 0)     \_____/  (O)     (O)  \_____/   wants 1 more (had 0)
mouth empty                 ^                     |      chewing for 3 ###
                            '---------------------'
Puris: 2 served = 0 eaten by friends + 2 in bowls + 0 for Uncle

Move 1: nudge 1, or swap two neighbors, as in swap 1 2.
> hint

Psst: swap 5 1. You can win in 3 moves, counting that one.
> swap 5 1

Dadi and Chintu swap places.
  A turn's chewing goes by.
  Bowl 1: Dadi eats it.
  Bowl 1: Dadi waves it on, and Meera eats it.

Uncle drops both puris into bowl 5.
  "Growing boy, Chintu. Growing in which direction, we'll see."

                              [1] Dadi (chews 5)
                              wants 1 more (had 1)
                              chewing for 5 #####
                            .-----> \_____/ ------.
[5] Chintu (chews 1)        |                     v      [2] Meera (chews 2)
wants 2 more (had 0)     \_o_o_/     (o~o)     \_____/   wants 3 more (had 1)
mouth empty                 ^    ____/   \____    |      chewing for 2 ##
                            |    | PANI PURI |    |
[4] Raju (chews 2)          |    |___________|    v      [3] Farhan (chews 3)
wants 1 more (had 0)     \_____/  (O)     (O)  \_____/   wants 1 more (had 0)
mouth empty                 ^                     |      chewing for 2 ##
                            '---------------------'
Puris: 4 served = 2 eaten by friends + 2 in bowls + 0 for Uncle

Move 2: nudge 5, or swap two neighbors, as in swap 1 2.
```

From there, `swap 1 2` and then `nudge 1` win the game.

| Type | To |
|-|-|
| `nudge 1` | send a puri from bowl 1 at once, before the counts drop |
| `swap 5 1`, `swap dadi chintu` | have two neighbors trade places, while the bowls stay put |
| `peek` | see who would eat after each possible move |
| `hint` | be told the quickest sure win, or that it's too late |
| `undo`, `again` | take back a move, or restart the ring |
| `next`, `rings`, `ring 3` | go to the next ring, list the rings, or choose one |
| `deal 5 12` | start number 12 of the 100 rings that take 5 moves to win, or any length from 3 to 7 |
| `make chintu:2:1 meera:4 farhan:1:3 raju:1 dadi:2` | seat five friends, each with an appetite and any turns still to chew |
| `invite gita for raju` | start this ring over as your own, with Gita standing in for Raju |
| `recipe` | see the `make` line for this ring, to share it |
| `board`, `help`, `quit` | see the ring, see [the rules](src/rules.txt), or leave |

An invited friend takes the place, the appetite and the turns still to chew that the other started
with, and brings their own chews number. A ring of your own is refused unless you can be sure to win
it in seven moves.

A hint looks ten turns ahead, counting the one that you're about to move in. If Uncle can force a win
within eight, it says that he has you. If his quickest takes nine or ten, that's further than he can
see, so it says that he may miss it. [NOTES.md](NOTES.md) has the finer rules.

## What's proved

`stet prove` checks these for every possible game. The proofs begin once a line has been read as a
command, and end before anything is printed.

- A turn follows the rules above, and a puri passes a friend exactly when that friend is chewing.
  You win exactly when one passes all five, and Uncle exactly when everyone is full first.
- Uncle serves two puris for each of your moves, and every one is in a bowl, in a friend or in him.
- Every ring that starts can be won in its number of moves, whatever Uncle does, and no quicker win
  is sure.
- Within his seven turns, Uncle never misses a quicker win or a longer way to hold you off. The same
  position always gets the same serving.
- A hinted move is the quickest sure win. From a position where a hint says that he has you, Uncle
  wins however you play on.
- A move, an undo or a change of ring does what was asked, and a refused line changes nothing.
- A `make` or an `invite` is refused exactly when its rules say so, and for the right reason. An
  invite changes just that one friend.

The build also runs the proved search on the five numbered rings, and `stet prove` fails unless each
takes the moves that `rings` lists. The proofs don't rule out a crash or a hang. In particular, that
a numbered or dealt ring can be won is checked each time that it starts, and the game would stop if
it couldn't.

## What's only tested

`stet test --scripts` tries these on examples, and many of them on random games too.

- Commands and arguments are read correctly, and the exit codes are right.
- All that's printed is right, including the example above. The board hides nothing, and agrees with
  the story of each turn.
- A hint is worked out for the position that you're in, and on the numbered rings it always has an
  answer.
- Each deal starts the right one of the 500 rings, which takes the moves that its name says and has
  never changed.
- A recipe gives its ring back.
- The slowest hint that we could find comes within five seconds, a game of 30,000 moves fits in
  100 MB, and no search is carried from one ring to the next.
