=== Ring 1 of 5: After School ===
It can be won in 3 moves, whatever Uncle does.

Uncle drops both puris into bowl 1.
  "Chintu, do you chew them at all, or only post them?"

                              [1] Chintu (chews 1)
                              wants 2 more (had 0)
                              chewing for 1 #
                            .-----> \_o_o_/ ------.
[5] Dadi (chews 5)          |                     v      [2] Meera (chews 2)
wants 2 more (had 0)     \_____/     (o~o)     \_____/   wants 4 more (had 0)
mouth empty                 ^    ____/   \____    |      mouth empty
                            |    | PANI PURI |    |
[4] Raju (chews 2)          |    |___________|    v      [3] Farhan (chews 3)
wants 1 more (had 0)     \_____/  (O)     (O)  \_____/   wants 1 more (had 0)
mouth empty                 ^                     |      chewing for 3 ###
                            '---------------------'
Puris: 2 served = 0 eaten by friends + 2 in bowls + 0 for Uncle

Move 1: nudge 1, or swap two neighbors, as in swap 1 2.

=== Your own ring ===
It can be won in 3 moves, whatever Uncle does.

Uncle drops both puris into bowl 1.
  "Extra spicy, Zoya. No crying this time."

                              [1] Zoya (chews 1)
                              wants 2 more (had 0)
                              chewing for 1 #
                            .-----> \_o_o_/ ------.
[5] Dadi (chews 5)          |                     v      [2] Meera (chews 2)
wants 2 more (had 0)     \_____/     (o~o)     \_____/   wants 4 more (had 0)
mouth empty                 ^    ____/   \____    |      mouth empty
                            |    | PANI PURI |    |
[4] Raju (chews 2)          |    |___________|    v      [3] Farhan (chews 3)
wants 1 more (had 0)     \_____/  (O)     (O)  \_____/   wants 1 more (had 0)
mouth empty                 ^                     |      chewing for 3 ###
                            '---------------------'
Puris: 2 served = 0 eaten by friends + 2 in bowls + 0 for Uncle

Move 1: nudge 1, or swap two neighbors, as in swap 1 2.

=== Your own ring ===
It can be won in 3 moves, whatever Uncle does.

Uncle drops both puris into bowl 1.
  "Extra spicy, Zoya. No crying this time."

                              [1] Zoya (chews 1)
                              wants 2 more (had 0)
                              chewing for 1 #
                            .-----> \_o_o_/ ------.
[5] Dadi (chews 5)          |                     v      [2] Gita (chews 4)
wants 2 more (had 0)     \_____/     (o~o)     \_____/   wants 4 more (had 0)
mouth empty                 ^    ____/   \____    |      mouth empty
                            |    | PANI PURI |    |
[4] Raju (chews 2)          |    |___________|    v      [3] Farhan (chews 3)
wants 1 more (had 0)     \_____/  (O)     (O)  \_____/   wants 1 more (had 0)
mouth empty                 ^                     |      chewing for 3 ###
                            '---------------------'
Puris: 2 served = 0 eaten by friends + 2 in bowls + 0 for Uncle

Move 1: nudge 1, or swap two neighbors, as in swap 1 2.

Invite someone who isn't in the ring yet.

Only someone in the ring can give up a place.

=== Your own ring ===
It can be won in 3 moves, whatever Uncle does.

Uncle drops both puris into bowl 1.
  "Extra spicy, Zoya. No crying this time."

                              [1] Zoya (chews 1)
                              wants 2 more (had 0)
                              chewing for 1 #
                            .-----> \_o_o_/ ------.
[5] Dadi (chews 5)          |                     v      [2] Gita (chews 4)
wants 2 more (had 0)     \_____/     (o~o)     \_____/   wants 4 more (had 0)
mouth empty                 ^    ____/   \____    |      mouth empty
                            |    | PANI PURI |    |
[4] Meera (chews 2)         |    |___________|    v      [3] Farhan (chews 3)
wants 1 more (had 0)     \_____/  (O)     (O)  \_____/   wants 1 more (had 0)
mouth empty                 ^                     |      chewing for 3 ###
                            '---------------------'
Puris: 2 served = 0 eaten by friends + 2 in bowls + 0 for Uncle

Move 1: nudge 1, or swap two neighbors, as in swap 1 2.

make zoya:2:1 gita:4 farhan:1:3 meera:1 dadi:2
