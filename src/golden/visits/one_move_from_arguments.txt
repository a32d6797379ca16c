=== Your own ring ===
It can be won in 1 move, whatever Uncle does.

Uncle drops both puris into bowl 1.
  "Nobody? Not one mouth? Beta, take your finger away from that bowl."

                              [1] Chintu (chews 1)
                              wants 9 more (had 0)
                              chewing for 1 #
                            .-----> \_o_o_/ ------.
[5] Dadi (chews 5)          |                     v      [2] Zoya (chews 1)
wants 1 more (had 0)     \_____/     (o~o)     \_____/   wants 1 more (had 0)
chewing for 5 #####         ^    ____/   \____    |      chewing for 1 #
                            |    | PANI PURI |    |
[4] Gita (chews 4)          |    |___________|    v      [3] Meera (chews 2)
wants 1 more (had 0)     \_____/  (O)     (O)  \_____/   wants 1 more (had 0)
chewing for 4 ####          ^                     |      chewing for 2 ##
                            '---------------------'
Puris: 2 served = 0 eaten by friends + 2 in bowls + 0 for Uncle

Move 1: nudge 1, or swap two neighbors, as in swap 1 2.

Psst: nudge 1. Now!

You nudge a puri out of bowl 1.
  Bowl 1: Chintu > Zoya > Meera > Gita > Dadi > UNCLE!

Uncle looks at the puri. He looks round for one empty mouth. Then he wipes
his hands, turns over a crate, and sits down. Crunch.
  "You arranged all this just to feed me? ...Arrange it again tomorrow."

                              [1] Chintu (chews 1)
                              wants 9 more (had 0)
                              chewing for 1 #
                            .-----> \__o__/ ------.
[5] Dadi (chews 5)          |                     v      [2] Zoya (chews 1)
wants 1 more (had 0)     \_____/     (^O^)     \_____/   wants 1 more (had 0)
chewing for 5 #####         ^    ____/   \____    |      chewing for 1 #
                            |    | PANI PURI |    |
[4] Gita (chews 4)          |    |___________|    v      [3] Meera (chews 2)
wants 1 more (had 0)     \_____/  (O)     (O)  \_____/   wants 1 more (had 0)
chewing for 4 ####          ^                     |      chewing for 2 ##
                            '---------------------'
Puris: 2 served = 0 eaten by friends + 1 in bowls + 1 for Uncle

YOU WIN, in 1 move. Uncle has eaten!
Type recipe to share this ring, or again, or quit.

make chintu:9:1 zoya:1:1 meera:1:2 gita:1:4 dadi:1:5
