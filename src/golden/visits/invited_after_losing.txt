=== Your own ring ===
It can be won in 4 moves, whatever Uncle does.

Uncle drops both puris into bowl 4.
  "Meera, all that studying, and so thin. Eat."

                              [1] Gita (chews 4)
                              wants 1 more (had 0)
                              chewing for 4 ####
                            .-----> \_____/ ------.
[5] Zoya (chews 1)          |                     v      [2] Dadi (chews 5)
wants 3 more (had 0)     \_____/     (o~o)     \_____/   wants 1 more (had 0)
chewing for 1 #             ^    ____/   \____    |      mouth empty
                            |    | PANI PURI |    |
[4] Meera (chews 2)         |    |___________|    v      [3] Raju (chews 2)
wants 1 more (had 0)     \_o_o_/  (O)     (O)  \_____/   wants 1 more (had 0)
mouth empty                 ^                     |      mouth empty
                            '---------------------'
Puris: 2 served = 0 eaten by friends + 2 in bowls + 0 for Uncle

Move 1: nudge 4, or swap two neighbors, as in swap 1 2.

Gita and Dadi swap places.
  A turn's chewing goes by.
  Bowl 4: Meera eats it.
  Bowl 4: Meera waves it on, and Zoya eats it.

Uncle drops both puris into bowl 4.
  "Thirty years at this cart, beta. You think I can't see where a puri is
  going?"

                              [1] Dadi (chews 5)
                              wants 1 more (had 0)
                              mouth empty
                            .-----> \_____/ ------.
[5] Zoya (chews 1)          |                     v      [2] Gita (chews 4)
wants 2 more (had 1)     \_____/     (o~o)     \_____/   wants 1 more (had 0)
chewing for 1 #             ^    ____/   \____    |      chewing for 3 ###
                            |    | PANI PURI |    |
[4] Meera (chews 2)         |    |___________|    v      [3] Raju (chews 2)
FULL (had 1)             \_o_o_/  (O)     (O)  \_____/   wants 1 more (had 0)
chewing for 2 ##            ^                     |      mouth empty
                            '---------------------'
Puris: 4 served = 2 eaten by friends + 2 in bowls + 0 for Uncle

Move 2: nudge 4, or swap two neighbors, as in swap 1 2.

Meera and Zoya swap places.
  A turn's chewing goes by.
  Bowl 4: Zoya eats it.
  Bowl 4: Zoya and Meera wave it on, and Dadi eats it.

Uncle drops both puris into bowl 2.
  "Hungry? Me? I have been smelling the mint all day."

                              [1] Dadi (chews 5)
                              FULL (had 1)
                              chewing for 5 #####
                            .-----> \_____/ ------.
[5] Meera (chews 2)         |                     v      [2] Gita (chews 4)
FULL (had 1)             \_____/     (o~o)     \_o_o_/   wants 1 more (had 0)
chewing for 1 #             ^    ____/   \____    |      chewing for 2 ##
                            |    | PANI PURI |    |
[4] Zoya (chews 1)          |    |___________|    v      [3] Raju (chews 2)
wants 1 more (had 2)     \_____/  (O)     (O)  \_____/   wants 1 more (had 0)
chewing for 1 #             ^                     |      mouth empty
                            '---------------------'
Puris: 6 served = 4 eaten by friends + 2 in bowls + 0 for Uncle

Move 3: nudge 2, or swap two neighbors, as in swap 1 2.

You nudge a puri out of bowl 2.
  Bowl 2: Gita waves it on, and Raju eats it.
  A turn's chewing goes by.
  Bowl 2: Gita and Raju wave it on, and Zoya eats it.

Uncle drops both puris into bowl 1.
  "Nearly done, beta. Don't make that face."

                              [1] Dadi (chews 5)
                              FULL (had 1)
                              chewing for 4 ####
                            .-----> \_o_o_/ ------.
[5] Meera (chews 2)         |                     v      [2] Gita (chews 4)
FULL (had 1)             \_____/     (o~o)     \_____/   wants 1 more (had 0)
mouth empty                 ^    ____/   \____    |      chewing for 1 #
                            |    | PANI PURI |    |
[4] Zoya (chews 1)          |    |___________|    v      [3] Raju (chews 2)
FULL (had 3)             \_____/  (O)     (O)  \_____/   FULL (had 1)
chewing for 1 #             ^                     |      chewing for 1 #
                            '---------------------'
Puris: 8 served = 6 eaten by friends + 2 in bowls + 0 for Uncle

Move 4: nudge 1, or swap two neighbors, as in swap 1 2.

You nudge a puri out of bowl 1.
  Bowl 1: Dadi, Gita, Raju and Zoya wave it on, and Meera eats it.
  A turn's chewing goes by.
  Bowl 1: Dadi waves it on, and Gita eats it.

Five friends hold their stomachs. Uncle beams, and starts the washing up.
  "Everyone is full? Then I am full. Go, go, get home safely."

                              [1] Dadi (chews 5)
                              FULL (had 1)
                              chewing for 3 ###
                            .-----> \_____/ ------.
[5] Meera (chews 2)         |                     v      [2] Gita (chews 4)
FULL (had 2)             \_____/     (o~o)     \_____/   FULL (had 1)
chewing for 1 #             ^    ____/   \____    |      chewing for 4 ####
                            |    | PANI PURI |    |
[4] Zoya (chews 1)          |    |___________|    v      [3] Raju (chews 2)
FULL (had 3)             \_____/  (O)     (O)  \_____/   FULL (had 1)
mouth empty                 ^                     |      mouth empty
                            '---------------------'
Puris: 8 served = 8 eaten by friends + 0 in bowls + 0 for Uncle

UNCLE WINS. Everyone is full, and he still hasn't eaten.
Type undo to take a move back, or again, or quit.

=== Your own ring ===
It can be won in 4 moves, whatever Uncle does.

Uncle drops both puris into bowl 4.
  "Meera, all that studying, and so thin. Eat."

                              [1] Gita (chews 4)
                              wants 1 more (had 0)
                              chewing for 4 ####
                            .-----> \_____/ ------.
[5] Chintu (chews 1)        |                     v      [2] Dadi (chews 5)
wants 3 more (had 0)     \_____/     (o~o)     \_____/   wants 1 more (had 0)
chewing for 1 #             ^    ____/   \____    |      mouth empty
                            |    | PANI PURI |    |
[4] Meera (chews 2)         |    |___________|    v      [3] Raju (chews 2)
wants 1 more (had 0)     \_o_o_/  (O)     (O)  \_____/   wants 1 more (had 0)
mouth empty                 ^                     |      mouth empty
                            '---------------------'
Puris: 2 served = 0 eaten by friends + 2 in bowls + 0 for Uncle

Move 1: nudge 4, or swap two neighbors, as in swap 1 2.

Psst: nudge 4. You can win in 4 moves, counting that one.

You haven't made a move yet.

make gita:1:4 dadi:1 raju:1 meera:1 chintu:3:1
