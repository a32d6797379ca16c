=== Your own ring ===
It can be won in 4 moves, whatever Uncle does.

Uncle drops both puris into bowl 1.
  "Meera, all that studying, and so thin. Eat."

                              [1] Meera (chews 2)
                              wants 2 more (had 0)
                              mouth empty
                            .-----> \_o_o_/ ------.
[5] Raju (chews 2)          |                     v      [2] Dadi (chews 5)
wants 1 more (had 0)     \_____/     (o~o)     \_____/   wants 1 more (had 0)
mouth empty                 ^    ____/   \____    |      mouth empty
                            |    | PANI PURI |    |
[4] Gita (chews 4)          |    |___________|    v      [3] Farhan (chews 3)
wants 1 more (had 0)     \_____/  (O)     (O)  \_____/   wants 1 more (had 0)
mouth empty                 ^                     |      mouth empty
                            '---------------------'
Puris: 2 served = 0 eaten by friends + 2 in bowls + 0 for Uncle

Move 1: nudge 1, or swap two neighbors, as in swap 1 2.

You nudge a puri out of bowl 1.
  Bowl 1: Meera eats it.
  A turn's chewing goes by.
  Bowl 1: Meera waves it on, and Dadi eats it.

Uncle drops both puris into bowl 1.
  "Thirty years at this cart, beta. You think I can't see where a puri is
  going?"

                              [1] Meera (chews 2)
                              wants 1 more (had 1)
                              chewing for 1 #
                            .-----> \_o_o_/ ------.
[5] Raju (chews 2)          |                     v      [2] Dadi (chews 5)
wants 1 more (had 0)     \_____/     (o~o)     \_____/   FULL (had 1)
mouth empty                 ^    ____/   \____    |      chewing for 5 #####
                            |    | PANI PURI |    |
[4] Gita (chews 4)          |    |___________|    v      [3] Farhan (chews 3)
wants 1 more (had 0)     \_____/  (O)     (O)  \_____/   wants 1 more (had 0)
mouth empty                 ^                     |      mouth empty
                            '---------------------'
Puris: 4 served = 2 eaten by friends + 2 in bowls + 0 for Uncle

Move 2: nudge 1, or swap two neighbors, as in swap 1 2.

Psst: he has you now, whatever you do. Try undo, or again.

You nudge a puri out of bowl 1.
  Bowl 1: Meera and Dadi wave it on, and Farhan eats it.
  A turn's chewing goes by.
  Bowl 1: Meera eats it.

Uncle drops both puris into bowl 1.
  "Hungry? Me? I have been smelling the mint all day."

                              [1] Meera (chews 2)
                              FULL (had 2)
                              chewing for 2 ##
                            .-----> \_o_o_/ ------.
[5] Raju (chews 2)          |                     v      [2] Dadi (chews 5)
wants 1 more (had 0)     \_____/     (o~o)     \_____/   FULL (had 1)
mouth empty                 ^    ____/   \____    |      chewing for 4 ####
                            |    | PANI PURI |    |
[4] Gita (chews 4)          |    |___________|    v      [3] Farhan (chews 3)
wants 1 more (had 0)     \_____/  (O)     (O)  \_____/   FULL (had 1)
mouth empty                 ^                     |      chewing for 2 ##
                            '---------------------'
Puris: 6 served = 4 eaten by friends + 2 in bowls + 0 for Uncle

Move 3: nudge 1, or swap two neighbors, as in swap 1 2.

You nudge a puri out of bowl 1.
  Bowl 1: Meera, Dadi and Farhan wave it on, and Gita eats it.
  A turn's chewing goes by.
  Bowl 1: Meera, Dadi, Farhan and Gita wave it on, and Raju eats it.

Five friends hold their stomachs. Uncle beams, and starts the washing up.
  "Everyone is full? Then I am full. Go, go, get home safely."

                              [1] Meera (chews 2)
                              FULL (had 2)
                              chewing for 1 #
                            .-----> \_____/ ------.
[5] Raju (chews 2)          |                     v      [2] Dadi (chews 5)
FULL (had 1)             \_____/     (o~o)     \_____/   FULL (had 1)
chewing for 2 ##            ^    ____/   \____    |      chewing for 3 ###
                            |    | PANI PURI |    |
[4] Gita (chews 4)          |    |___________|    v      [3] Farhan (chews 3)
FULL (had 1)             \_____/  (O)     (O)  \_____/   FULL (had 1)
chewing for 3 ###           ^                     |      chewing for 1 #
                            '---------------------'
Puris: 6 served = 6 eaten by friends + 0 in bowls + 0 for Uncle

UNCLE WINS. Everyone is full, and he still hasn't eaten.
Type undo to take a move back, or again, or quit.

make meera:2 dadi:1 farhan:1 gita:1 raju:1

Uncle kindly looks the other way while you take that back.

                              [1] Meera (chews 2)
                              FULL (had 2)
                              chewing for 2 ##
                            .-----> \_o_o_/ ------.
[5] Raju (chews 2)          |                     v      [2] Dadi (chews 5)
wants 1 more (had 0)     \_____/     (o~o)     \_____/   FULL (had 1)
mouth empty                 ^    ____/   \____    |      chewing for 4 ####
                            |    | PANI PURI |    |
[4] Gita (chews 4)          |    |___________|    v      [3] Farhan (chews 3)
wants 1 more (had 0)     \_____/  (O)     (O)  \_____/   FULL (had 1)
mouth empty                 ^                     |      chewing for 2 ##
                            '---------------------'
Puris: 6 served = 4 eaten by friends + 2 in bowls + 0 for Uncle

Move 3: nudge 1, or swap two neighbors, as in swap 1 2.

=== Your own ring ===
It can be won in 4 moves, whatever Uncle does.

Uncle drops both puris into bowl 1.
  "Meera, all that studying, and so thin. Eat."

                              [1] Meera (chews 2)
                              wants 2 more (had 0)
                              mouth empty
                            .-----> \_o_o_/ ------.
[5] Raju (chews 2)          |                     v      [2] Dadi (chews 5)
wants 1 more (had 0)     \_____/     (o~o)     \_____/   wants 1 more (had 0)
mouth empty                 ^    ____/   \____    |      mouth empty
                            |    | PANI PURI |    |
[4] Gita (chews 4)          |    |___________|    v      [3] Farhan (chews 3)
wants 1 more (had 0)     \_____/  (O)     (O)  \_____/   wants 1 more (had 0)
mouth empty                 ^                     |      mouth empty
                            '---------------------'
Puris: 2 served = 0 eaten by friends + 2 in bowls + 0 for Uncle

Move 1: nudge 1, or swap two neighbors, as in swap 1 2.

=== Ring 3 of 5: First Rain ===
It can be won in 5 moves, whatever Uncle does.

Uncle drops both puris into bowl 2.
  "Chintu, my best customer. One day you will also pay."

                              [1] Gita (chews 4)
                              wants 1 more (had 0)
                              mouth empty
                            .-----> \_____/ ------.
[5] Farhan (chews 3)        |                     v      [2] Chintu (chews 1)
wants 1 more (had 0)     \_____/     (o~o)     \_o_o_/   wants 3 more (had 0)
mouth empty                 ^    ____/   \____    |      mouth empty
                            |    | PANI PURI |    |
[4] Dadi (chews 5)          |    |___________|    v      [3] Meera (chews 2)
wants 1 more (had 0)     \_____/  (O)     (O)  \_____/   wants 2 more (had 0)
mouth empty                 ^                     |      mouth empty
                            '---------------------'
Puris: 2 served = 0 eaten by friends + 2 in bowls + 0 for Uncle

Move 1: nudge 2, or swap two neighbors, as in swap 1 2.

make gita:1 chintu:3 meera:2 dadi:1 farhan:1
