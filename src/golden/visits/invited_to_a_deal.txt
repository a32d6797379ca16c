=== Dealt ring: deal 3 1 ===
It can be won in 3 moves, whatever Uncle does.

Uncle drops both puris into bowl 1.
  "Yes, Doctor Gita, it's filtered water. Open wide."

                              [1] Gita (chews 4)
                              wants 1 more (had 0)
                              chewing for 3 ###
                            .-----> \_o_o_/ ------.
[5] Raju (chews 2)          |                     v      [2] Zoya (chews 1)
wants 1 more (had 0)     \_____/     (o~o)     \_____/   wants 4 more (had 0)
chewing for 1 #             ^    ____/   \____    |      chewing for 1 #
                            |    | PANI PURI |    |
[4] Dadi (chews 5)          |    |___________|    v      [3] Chintu (chews 1)
wants 1 more (had 0)     \_____/  (O)     (O)  \_____/   wants 1 more (had 0)
chewing for 3 ###           ^                     |      mouth empty
                            '---------------------'
Puris: 2 served = 0 eaten by friends + 2 in bowls + 0 for Uncle

Move 1: nudge 1, or swap two neighbors, as in swap 1 2.

=== Your own ring ===
It can be won in 3 moves, whatever Uncle does.

Uncle drops both puris into bowl 1.
  "Yes, Doctor Gita, it's filtered water. Open wide."

                              [1] Gita (chews 4)
                              wants 1 more (had 0)
                              chewing for 3 ###
                            .-----> \_o_o_/ ------.
[5] Meera (chews 2)         |                     v      [2] Zoya (chews 1)
wants 1 more (had 0)     \_____/     (o~o)     \_____/   wants 4 more (had 0)
chewing for 1 #             ^    ____/   \____    |      chewing for 1 #
                            |    | PANI PURI |    |
[4] Dadi (chews 5)          |    |___________|    v      [3] Chintu (chews 1)
wants 1 more (had 0)     \_____/  (O)     (O)  \_____/   wants 1 more (had 0)
chewing for 3 ###           ^                     |      mouth empty
                            '---------------------'
Puris: 2 served = 0 eaten by friends + 2 in bowls + 0 for Uncle

Move 1: nudge 1, or swap two neighbors, as in swap 1 2.

make gita:1:3 zoya:4:1 chintu:1 dadi:1:3 meera:1:1

  nudge 1   feeds Chintu and Zoya: 3 of 5 mouths busy
  swap 1 2  feeds Zoya and Chintu: 4 of 5 mouths busy
  swap 2 3  feeds Chintu and Zoya: 4 of 5 mouths busy
  swap 3 4  feeds Zoya and Chintu: 4 of 5 mouths busy
  swap 4 5  feeds Zoya and Chintu: 4 of 5 mouths busy
  swap 5 1  feeds Meera and Zoya: 4 of 5 mouths busy

There's no such ring. Type rings to see them all.

=== Dealt ring: deal 3 1 ===
It can be won in 3 moves, whatever Uncle does.

Uncle drops both puris into bowl 1.
  "Yes, Doctor Gita, it's filtered water. Open wide."

                              [1] Gita (chews 4)
                              wants 1 more (had 0)
                              chewing for 3 ###
                            .-----> \_o_o_/ ------.
[5] Raju (chews 2)          |                     v      [2] Zoya (chews 1)
wants 1 more (had 0)     \_____/     (o~o)     \_____/   wants 4 more (had 0)
chewing for 1 #             ^    ____/   \____    |      chewing for 1 #
                            |    | PANI PURI |    |
[4] Dadi (chews 5)          |    |___________|    v      [3] Chintu (chews 1)
wants 1 more (had 0)     \_____/  (O)     (O)  \_____/   wants 1 more (had 0)
chewing for 3 ###           ^                     |      mouth empty
                            '---------------------'
Puris: 2 served = 0 eaten by friends + 2 in bowls + 0 for Uncle

Move 1: nudge 1, or swap two neighbors, as in swap 1 2.

make gita:1:3 zoya:4:1 chintu:1 dadi:1:3 raju:1:1
