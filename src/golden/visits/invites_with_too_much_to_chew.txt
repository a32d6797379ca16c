=== Ring 1 of 5: After School ===
It can be won in 3 moves, whatever Uncle does.

Uncle drops both puris into bowl 1.
  "Chintu, do you chew them at all, or only post them?"

                              [1] Chintu (chews 1)
                              wants 2 more (had 0)
                              chewing for 1 #
                            .-----> \_o_o_/ ------.
[5] Dadi (chews 5)          |                     v      [2] Meera (chews 2)
wants 2 more (had 0)     \_____/     (o~o)     \_____/   wants 4 more (had 0)
mouth empty                 ^    ____/   \____    |      mouth empty
                            |    | PANI PURI |    |
[4] Raju (chews 2)          |    |___________|    v      [3] Farhan (chews 3)
wants 1 more (had 0)     \_____/  (O)     (O)  \_____/   wants 1 more (had 0)
mouth empty                 ^                     |      chewing for 3 ###
                            '---------------------'
Puris: 2 served = 0 eaten by friends + 2 in bowls + 0 for Uncle

Move 1: nudge 1, or swap two neighbors, as in swap 1 2.

Farhan started chewing for 3, and Zoya only chews 1. Try another invite.

Dadi and Chintu swap places.
  A turn's chewing goes by.
  Bowl 1: Dadi eats it.
  Bowl 1: Dadi waves it on, and Meera eats it.

Uncle drops both puris into bowl 5.
  "Growing boy, Chintu. Growing in which direction, we'll see."

                              [1] Dadi (chews 5)
                              wants 1 more (had 1)
                              chewing for 5 #####
                            .-----> \_____/ ------.
[5] Chintu (chews 1)        |                     v      [2] Meera (chews 2)
wants 2 more (had 0)     \_o_o_/     (o~o)     \_____/   wants 3 more (had 1)
mouth empty                 ^    ____/   \____    |      chewing for 2 ##
                            |    | PANI PURI |    |
[4] Raju (chews 2)          |    |___________|    v      [3] Farhan (chews 3)
wants 1 more (had 0)     \_____/  (O)     (O)  \_____/   wants 1 more (had 0)
mouth empty                 ^                     |      chewing for 2 ##
                            '---------------------'
Puris: 4 served = 2 eaten by friends + 2 in bowls + 0 for Uncle

Move 2: nudge 5, or swap two neighbors, as in swap 1 2.

Farhan started chewing for 3, and Zoya only chews 1. Try another invite.

Appetites go from 1 to 9, and chewing from 0 to the friend's chews number.

There's no sure win in 7 moves. Try slower chewers.

make chintu:2:1 meera:4 farhan:1:3 raju:1 dadi:2

Uncle kindly looks the other way while you take that back.

                              [1] Chintu (chews 1)
                              wants 2 more (had 0)
                              chewing for 1 #
                            .-----> \_o_o_/ ------.
[5] Dadi (chews 5)          |                     v      [2] Meera (chews 2)
wants 2 more (had 0)     \_____/     (o~o)     \_____/   wants 4 more (had 0)
mouth empty                 ^    ____/   \____    |      mouth empty
                            |    | PANI PURI |    |
[4] Raju (chews 2)          |    |___________|    v      [3] Farhan (chews 3)
wants 1 more (had 0)     \_____/  (O)     (O)  \_____/   wants 1 more (had 0)
mouth empty                 ^                     |      chewing for 3 ###
                            '---------------------'
Puris: 2 served = 0 eaten by friends + 2 in bowls + 0 for Uncle

Move 1: nudge 1, or swap two neighbors, as in swap 1 2.
