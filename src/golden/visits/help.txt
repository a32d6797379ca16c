=== Ring 1 of 5: After School ===
It can be won in 3 moves, whatever Uncle does.

Uncle drops both puris into bowl 1.
  "Chintu, do you chew them at all, or only post them?"

                              [1] Chintu (chews 1)
                              wants 2 more (had 0)
                              chewing for 1 #
                            .-----> \_o_o_/ ------.
[5] Dadi (chews 5)          |                     v      [2] Meera (chews 2)
wants 2 more (had 0)     \_____/     (o~o)     \_____/   wants 4 more (had 0)
mouth empty                 ^    ____/   \____    |      mouth empty
                            |    | PANI PURI |    |
[4] Raju (chews 2)          |    |___________|    v      [3] Farhan (chews 3)
wants 1 more (had 0)     \_____/  (O)     (O)  \_____/   wants 1 more (had 0)
mouth empty                 ^                     |      chewing for 3 ###
                            '---------------------'
Puris: 2 served = 0 eaten by friends + 2 in bowls + 0 for Uncle

Move 1: nudge 1, or swap two neighbors, as in swap 1 2.

HOW TO PLAY
Get one puri all the way round the ring and back to Uncle. He wins if he fills
up all five of your friends first.

Each turn:
  1. Uncle puts two puris into the bowls.
  2. You make one move: a nudge or a swap.
  3. A turn's chewing goes by, so every "chewing for" count drops by 1.
  4. The puris set off clockwise, each starting with the friend at its bowl.

Anyone who is chewing waves a puri on. The first empty mouth eats it, even if
its owner is full, and is then busy for as long as their "chews" number says.
So feed the slow chewers, and get all five mouths busy at once.

Your moves:
  nudge 3    Send a puri from bowl 3 right now, before the chewing goes by.
             It passes even a friend who is only chewing for 1, but whoever
             eats it gets this turn's chewing as a head start.
  swap 1 2   Two neighbors trade places. The bowls stay where they are.
Names work as well as numbers, and so do first letters: swap meera dadi, n 3.

Also:
  peek       See who would eat after each of your possible moves.
  hint       Be told a winning move, if there still is one.
  undo       Take back a move.
  again      Start this ring again.
  next       Go on to the next ring. Or list them with rings, and type ring 4.
  board      See the ring again.
  help       See these rules.
  quit       Go home.

More rings:
  deal 5 12  Start the 12th ring that takes 5 moves to win. Moves go from 3 to
             7, and deals from 1 to 100.
  make c:2:1 m:4 f:1:3 r:1 d:2
             Seat five friends of your choice. Each word is a name, an appetite
             from 1 to 9 and, if you like, the turns that are still to chew.
  invite gita for raju
             Start this ring over as your own, with Gita in Raju's place. She
             takes the appetite and the turns to chew that he started with.
             It's refused if the newcomer would have too much to chew, or the
             new ring has no sure win in seven moves.
  recipe     See the make line for this ring, so that you can share it.
The friends, with their chews numbers:
  Chintu 1, Zoya 1, Meera 2, Raju 2, Farhan 3, Gita 4, Dadi 5
