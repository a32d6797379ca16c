=== Ring 2 of 5: The Office Crowd ===
It can be won in 4 moves, whatever Uncle does.

Uncle drops both puris into bowl 4.
  "More tamarind for Meera. You think I forget?"

                              [1] Gita (chews 4)
                              wants 1 more (had 0)
                              chewing for 4 ####
                            .-----> \_____/ ------.
[5] Zoya (chews 1)          |                     v      [2] Dadi (chews 5)
wants 3 more (had 0)     \_____/     (o~o)     \_____/   wants 1 more (had 0)
chewing for 1 #             ^    ____/   \____    |      mouth empty
                            |    | PANI PURI |    |
[4] Meera (chews 2)         |    |___________|    v      [3] Raju (chews 2)
wants 1 more (had 0)     \_o_o_/  (O)     (O)  \_____/   wants 1 more (had 0)
mouth empty                 ^                     |      mouth empty
                            '---------------------'
Puris: 2 served = 0 eaten by friends + 2 in bowls + 0 for Uncle

Move 1: nudge 4, or swap two neighbors, as in swap 1 2.

You nudge a puri out of bowl 4.
  Bowl 4: Meera eats it.
  A turn's chewing goes by.
  Bowl 4: Meera waves it on, and Zoya eats it.

Uncle drops both puris into bowl 5.
  "Gone already, Zoya? I didn't see your hand move."

                              [1] Gita (chews 4)
                              wants 1 more (had 0)
                              chewing for 3 ###
                            .-----> \_____/ ------.
[5] Zoya (chews 1)          |                     v      [2] Dadi (chews 5)
wants 2 more (had 1)     \_o_o_/     (o~o)     \_____/   wants 1 more (had 0)
chewing for 1 #             ^    ____/   \____    |      mouth empty
                            |    | PANI PURI |    |
[4] Meera (chews 2)         |    |___________|    v      [3] Raju (chews 2)
FULL (had 1)             \_____/  (O)     (O)  \_____/   wants 1 more (had 0)
chewing for 1 #             ^                     |      mouth empty
                            '---------------------'
Puris: 4 served = 2 eaten by friends + 2 in bowls + 0 for Uncle

Move 2: nudge 5, or swap two neighbors, as in swap 1 2.

With Chintu for Dadi, Uncle can fill them all up first. Try another invite.

With Chintu for Raju, Uncle can fill them all up first. Try another invite.

Uncle can fill them all up first. Try bigger appetites.

Gita started chewing for 4, and Farhan only chews 3. Try another invite.

Gita started chewing for 4, and Chintu only chews 1. Try another invite.

Invite someone who isn't in the ring yet.

make gita:1:4 dadi:1 raju:1 meera:1 zoya:3:1

Uncle kindly looks the other way while you take that back.

                              [1] Gita (chews 4)
                              wants 1 more (had 0)
                              chewing for 4 ####
                            .-----> \_____/ ------.
[5] Zoya (chews 1)          |                     v      [2] Dadi (chews 5)
wants 3 more (had 0)     \_____/     (o~o)     \_____/   wants 1 more (had 0)
chewing for 1 #             ^    ____/   \____    |      mouth empty
                            |    | PANI PURI |    |
[4] Meera (chews 2)         |    |___________|    v      [3] Raju (chews 2)
wants 1 more (had 0)     \_o_o_/  (O)     (O)  \_____/   wants 1 more (had 0)
mouth empty                 ^                     |      mouth empty
                            '---------------------'
Puris: 2 served = 0 eaten by friends + 2 in bowls + 0 for Uncle

Move 1: nudge 4, or swap two neighbors, as in swap 1 2.

=== Your own ring ===
It can be won in 4 moves, whatever Uncle does.

Uncle drops both puris into bowl 4.
  "Meera, all that studying, and so thin. Eat."

                              [1] Gita (chews 4)
                              wants 1 more (had 0)
                              chewing for 4 ####
                            .-----> \_____/ ------.
[5] Chintu (chews 1)        |                     v      [2] Dadi (chews 5)
wants 3 more (had 0)     \_____/     (o~o)     \_____/   wants 1 more (had 0)
chewing for 1 #             ^    ____/   \____    |      mouth empty
                            |    | PANI PURI |    |
[4] Meera (chews 2)         |    |___________|    v      [3] Raju (chews 2)
wants 1 more (had 0)     \_o_o_/  (O)     (O)  \_____/   wants 1 more (had 0)
mouth empty                 ^                     |      mouth empty
                            '---------------------'
Puris: 2 served = 0 eaten by friends + 2 in bowls + 0 for Uncle

Move 1: nudge 4, or swap two neighbors, as in swap 1 2.
