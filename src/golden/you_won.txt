                              [1] Chintu (chews 1)
                              wants 2 more (had 0)
                              chewing for 1 #
                            .-----> \_____/ ------.
[5] Dadi (chews 5)          |                     v      [2] Meera (chews 2)
wants 2 more (had 0)     \_____/     (^O^)     \__o__/   wants 2 more (had 0)
chewing for 1 #             ^    ____/   \____    |      chewing for 1 #
                            |    | PANI PURI |    |
[4] Gita (chews 4)          |    |___________|    v      [3] Farhan (chews 3)
wants 2 more (had 0)     \_____/  (O)     (O)  \_____/   wants 2 more (had 0)
chewing for 1 #             ^                     |      chewing for 1 #
                            '---------------------'
Puris: 2 served = 0 eaten by friends + 1 in bowls + 1 for Uncle
