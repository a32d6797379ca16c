=== Ring 2 of 5: The Office Crowd ===
It can be won in 4 moves, whatever Uncle does.

Uncle drops both puris into bowl 4.
  "More tamarind for Meera. You think I forget?"

                              [1] Gita (chews 4)
                              wants 1 more (had 0)
                              chewing for 4 ####
                            .-----> \_____/ ------.
[5] Zoya (chews 1)          |                     v      [2] Dadi (chews 5)
wants 3 more (had 0)     \_____/     (o~o)     \_____/   wants 1 more (had 0)
chewing for 1 #             ^    ____/   \____    |      mouth empty
                            |    | PANI PURI |    |
[4] Meera (chews 2)         |    |___________|    v      [3] Raju (chews 2)
wants 1 more (had 0)     \_o_o_/  (O)     (O)  \_____/   wants 1 more (had 0)
mouth empty                 ^                     |      mouth empty
                            '---------------------'
Puris: 2 served = 0 eaten by friends + 2 in bowls + 0 for Uncle

Move 1: nudge 4, or swap two neighbors, as in swap 1 2.

Zoya and Gita swap places.
  A turn's chewing goes by.
  Bowl 4: Meera eats it.
  Bowl 4: Meera and Gita wave it on, and Zoya eats it.

Uncle drops a puri into bowl 1, and another into bowl 5.
  "Such a clever plan! Your mother must be so proud. Now, who's next?"

                              [1] Zoya (chews 1)
                              wants 2 more (had 1)
                              chewing for 1 #
                            .-----> \__o__/ ------.
[5] Gita (chews 4)          |                     v      [2] Dadi (chews 5)
wants 1 more (had 0)     \__o__/     (o~o)     \_____/   wants 1 more (had 0)
chewing for 3 ###           ^    ____/   \____    |      mouth empty
                            |    | PANI PURI |    |
[4] Meera (chews 2)         |    |___________|    v      [3] Raju (chews 2)
FULL (had 1)             \_____/  (O)     (O)  \_____/   wants 1 more (had 0)
chewing for 2 ##            ^                     |      mouth empty
                            '---------------------'
Puris: 4 served = 2 eaten by friends + 2 in bowls + 0 for Uncle

Move 2: nudge 1, nudge 5, or swap two neighbors, as in swap 1 2.

Zoya and Dadi swap places.
  A turn's chewing goes by.
  Bowl 1: Dadi eats it.
  Bowl 5: Gita and Dadi wave it on, and Zoya eats it.

Uncle drops both puris into bowl 1.
  "Nearly done, beta. Don't make that face."

                              [1] Dadi (chews 5)
                              FULL (had 1)
                              chewing for 5 #####
                            .-----> \_o_o_/ ------.
[5] Gita (chews 4)          |                     v      [2] Zoya (chews 1)
wants 1 more (had 0)     \_____/     (o~o)     \_____/   wants 1 more (had 2)
chewing for 2 ##            ^    ____/   \____    |      chewing for 1 #
                            |    | PANI PURI |    |
[4] Meera (chews 2)         |    |___________|    v      [3] Raju (chews 2)
FULL (had 1)             \_____/  (O)     (O)  \_____/   wants 1 more (had 0)
chewing for 1 #             ^                     |      mouth empty
                            '---------------------'
Puris: 6 served = 4 eaten by friends + 2 in bowls + 0 for Uncle

Move 3: nudge 1, or swap two neighbors, as in swap 1 2.

=== Your own ring ===
It can be won in 3 moves, whatever Uncle does.

Uncle drops both puris into bowl 3.
  "Diet starts Monday, Raju. Is it Monday? No."

                              [1] Gita (chews 4)
                              wants 1 more (had 0)
                              chewing for 4 ####
                            .-----> \_____/ ------.
[5] Farhan (chews 3)        |                     v      [2] Dadi (chews 5)
wants 3 more (had 0)     \_____/     (o~o)     \_____/   wants 1 more (had 0)
chewing for 1 #             ^    ____/   \____    |      mouth empty
                            |    | PANI PURI |    |
[4] Meera (chews 2)         |    |___________|    v      [3] Raju (chews 2)
wants 1 more (had 0)     \_____/  (O)     (O)  \_o_o_/   wants 1 more (had 0)
mouth empty                 ^                     |      mouth empty
                            '---------------------'
Puris: 2 served = 0 eaten by friends + 2 in bowls + 0 for Uncle

Move 1: nudge 3, or swap two neighbors, as in swap 1 2.

make gita:1:4 dadi:1 raju:1 meera:1 farhan:3:1

You haven't made a move yet.

Dadi and Raju swap places.
  A turn's chewing goes by.
  Bowl 3: Dadi eats it.
  Bowl 3: Dadi waves it on, and Meera eats it.

Uncle drops both puris into bowl 1.
  "Thirty-two chews, Gita, I know, I know. Start now."

                              [1] Gita (chews 4)
                              wants 1 more (had 0)
                              chewing for 3 ###
                            .-----> \_o_o_/ ------.
[5] Farhan (chews 3)        |                     v      [2] Raju (chews 2)
wants 3 more (had 0)     \_____/     (o~o)     \_____/   wants 1 more (had 0)
mouth empty                 ^    ____/   \____    |      mouth empty
                            |    | PANI PURI |    |
[4] Meera (chews 2)         |    |___________|    v      [3] Dadi (chews 5)
FULL (had 1)             \_____/  (O)     (O)  \_____/   FULL (had 1)
chewing for 2 ##            ^                     |      chewing for 5 #####
                            '---------------------'
Puris: 4 served = 2 eaten by friends + 2 in bowls + 0 for Uncle

Move 2: nudge 1, or swap two neighbors, as in swap 1 2.

=== Your own ring ===
It can be won in 3 moves, whatever Uncle does.

Uncle drops both puris into bowl 3.
  "Diet starts Monday, Raju. Is it Monday? No."

                              [1] Gita (chews 4)
                              wants 1 more (had 0)
                              chewing for 4 ####
                            .-----> \_____/ ------.
[5] Farhan (chews 3)        |                     v      [2] Dadi (chews 5)
wants 3 more (had 0)     \_____/     (o~o)     \_____/   wants 1 more (had 0)
chewing for 1 #             ^    ____/   \____    |      mouth empty
                            |    | PANI PURI |    |
[4] Meera (chews 2)         |    |___________|    v      [3] Raju (chews 2)
wants 1 more (had 0)     \_____/  (O)     (O)  \_o_o_/   wants 1 more (had 0)
mouth empty                 ^                     |      mouth empty
                            '---------------------'
Puris: 2 served = 0 eaten by friends + 2 in bowls + 0 for Uncle

Move 1: nudge 3, or swap two neighbors, as in swap 1 2.

=== Ring 2 of 5: The Office Crowd ===
It can be won in 4 moves, whatever Uncle does.

Uncle drops both puris into bowl 4.
  "More tamarind for Meera. You think I forget?"

                              [1] Gita (chews 4)
                              wants 1 more (had 0)
                              chewing for 4 ####
                            .-----> \_____/ ------.
[5] Zoya (chews 1)          |                     v      [2] Dadi (chews 5)
wants 3 more (had 0)     \_____/     (o~o)     \_____/   wants 1 more (had 0)
chewing for 1 #             ^    ____/   \____    |      mouth empty
                            |    | PANI PURI |    |
[4] Meera (chews 2)         |    |___________|    v      [3] Raju (chews 2)
wants 1 more (had 0)     \_o_o_/  (O)     (O)  \_____/   wants 1 more (had 0)
mouth empty                 ^                     |      mouth empty
                            '---------------------'
Puris: 2 served = 0 eaten by friends + 2 in bowls + 0 for Uncle

Move 1: nudge 4, or swap two neighbors, as in swap 1 2.

make gita:1:4 dadi:1 raju:1 meera:1 zoya:3:1
