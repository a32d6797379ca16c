                              [1] Chintu (chews 1)
                              wants 2 more (had 0)
                              mouth empty
                            .-----> \_____/ ------.
[5] Dadi (chews 5)          |                     v      [2] Meera (chews 2)
wants 3 more (had 1)     \_____/     (o~o)     \_____/   wants 3 more (had 0)
chewing for 5 #####         ^    ____/   \____    |      chewing for 1 #
                            |    | PANI PURI |    |
[4] Farhan (chews 3)        |    |___________|    v      [3] Gita (chews 4)
wants 1 more (had 0)     \_o_o_/  (O)     (O)  \_____/   FULL (had 1)
mouth empty                 ^                     |      chewing for 4 ####
                            '---------------------'
Puris: 4 served = 2 eaten by friends + 2 in bowls + 0 for Uncle
