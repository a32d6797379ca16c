=== Ring 1 of 5: After School ===
It can be won in 3 moves, whatever Uncle does.

Uncle drops both puris into bowl 1.
  "Chintu, do you chew them at all, or only post them?"

                              [1] Chintu (chews 1)
                              wants 2 more (had 0)
                              chewing for 1 #
                            .-----> \_o_o_/ ------.
[5] Dadi (chews 5)          |                     v      [2] Meera (chews 2)
wants 2 more (had 0)     \_____/     (o~o)     \_____/   wants 4 more (had 0)
mouth empty                 ^    ____/   \____    |      mouth empty
                            |    | PANI PURI |    |
[4] Raju (chews 2)          |    |___________|    v      [3] Farhan (chews 3)
wants 1 more (had 0)     \_____/  (O)     (O)  \_____/   wants 1 more (had 0)
mouth empty                 ^                     |      chewing for 3 ###
                            '---------------------'
Puris: 2 served = 0 eaten by friends + 2 in bowls + 0 for Uncle

Move 1: nudge 1, or swap two neighbors, as in swap 1 2.

You nudge a puri out of bowl 1.
  Bowl 1: Chintu waves it on, and Meera eats it.
  A turn's chewing goes by.
  Bowl 1: Chintu eats it.

Uncle drops both puris into bowl 1.
  "Growing boy, Chintu. Growing in which direction, we'll see."

                              [1] Chintu (chews 1)
                              wants 1 more (had 1)
                              chewing for 1 #
                            .-----> \_o_o_/ ------.
[5] Dadi (chews 5)          |                     v      [2] Meera (chews 2)
wants 2 more (had 0)     \_____/     (o~o)     \_____/   wants 3 more (had 1)
mouth empty                 ^    ____/   \____    |      chewing for 1 #
                            |    | PANI PURI |    |
[4] Raju (chews 2)          |    |___________|    v      [3] Farhan (chews 3)
wants 1 more (had 0)     \_____/  (O)     (O)  \_____/   wants 1 more (had 0)
mouth empty                 ^                     |      chewing for 2 ##
                            '---------------------'
Puris: 4 served = 2 eaten by friends + 2 in bowls + 0 for Uncle

Move 2: nudge 1, or swap two neighbors, as in swap 1 2.

=== Ring 2 of 5: The Office Crowd ===
It can be won in 4 moves, whatever Uncle does.

Uncle drops both puris into bowl 4.
  "More tamarind for Meera. You think I forget?"

                              [1] Gita (chews 4)
                              wants 1 more (had 0)
                              chewing for 4 ####
                            .-----> \_____/ ------.
[5] Zoya (chews 1)          |                     v      [2] Dadi (chews 5)
wants 3 more (had 0)     \_____/     (o~o)     \_____/   wants 1 more (had 0)
chewing for 1 #             ^    ____/   \____    |      mouth empty
                            |    | PANI PURI |    |
[4] Meera (chews 2)         |    |___________|    v      [3] Raju (chews 2)
wants 1 more (had 0)     \_o_o_/  (O)     (O)  \_____/   wants 1 more (had 0)
mouth empty                 ^                     |      mouth empty
                            '---------------------'
Puris: 2 served = 0 eaten by friends + 2 in bowls + 0 for Uncle

Move 1: nudge 4, or swap two neighbors, as in swap 1 2.

Appetites go from 1 to 9, and chewing from 0 to the friend's chews number.

Appetites go from 1 to 9, and chewing from 0 to the friend's chews number.

=== Your own ring ===
It can be won in 3 moves, whatever Uncle does.

Uncle drops both puris into bowl 1.
  "Chintu, do you chew them at all, or only post them?"

                              [1] Chintu (chews 1)
                              wants 2 more (had 0)
                              chewing for 1 #
                            .-----> \_o_o_/ ------.
[5] Dadi (chews 5)          |                     v      [2] Meera (chews 2)
wants 2 more (had 0)     \_____/     (o~o)     \_____/   wants 4 more (had 0)
mouth empty                 ^    ____/   \____    |      mouth empty
                            |    | PANI PURI |    |
[4] Raju (chews 2)          |    |___________|    v      [3] Farhan (chews 3)
wants 1 more (had 0)     \_____/  (O)     (O)  \_____/   wants 1 more (had 0)
mouth empty                 ^                     |      chewing for 3 ###
                            '---------------------'
Puris: 2 served = 0 eaten by friends + 2 in bowls + 0 for Uncle

Move 1: nudge 1, or swap two neighbors, as in swap 1 2.

make chintu:2:1 meera:4 farhan:1:3 raju:1 dadi:2
