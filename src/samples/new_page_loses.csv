group,visits_before,purchases_before,spend_cents_before,visits,purchases,spend_cents
new-page,10,5,11951,8,2,5999
new-page,15,3,7805,14,2,5697
old-page,9,3,8817,11,7,22431
new-page,15,4,13432,15,2,5370
old-page,8,2,3816,9,4,6486
old-page,8,3,7984,7,4,9653
old-page,8,5,11185,11,6,12202
new-page,6,1,1549,8,3,5231
old-page,8,2,4143,8,5,11666
new-page,14,9,14515,16,3,5118
old-page,12,5,16125,12,6,19299
new-page,6,3,9867,5,3,10708
old-page,10,7,20142,6,5,15362
new-page,12,9,26195,12,1,2291
new-page,11,6,8552,6,2,2872
new-page,5,2,4190,8,2,3739
new-page,6,4,9500,6,2,4962
old-page,9,4,12887,11,6,18797
new-page,12,3,7036,18,4,10628
new-page,10,6,13337,12,1,2672
new-page,11,5,14621,16,4,11239
old-page,15,6,9226,12,3,3961
new-page,11,2,5733,9,1,3612
old-page,12,8,17829,10,3,6407
old-page,11,3,7458,11,7,15123
new-page,11,2,6985,12,4,11604
old-page,11,3,8565,10,3,5840
new-page,16,8,19441,15,5,13266
old-page,16,7,20983,14,5,17025
new-page,15,2,4184,14,3,6841
old-page,5,2,3317,9,6,11454
new-page,6,3,6246,6,1,2721
new-page,12,4,10571,12,0,0
old-page,11,5,7745,11,6,8819
new-page,5,2,4773,6,1,2439
new-page,12,10,15310,12,0,0
old-page,14,4,10158,13,6,13200
old-page,6,2,3575,6,3,3757
new-page,14,3,6237,14,3,6342
old-page,12,7,11945,11,5,8705
old-page,8,5,11474,10,4,8734
old-page,7,1,2103,7,3,5317
old-page,15,3,6494,12,1,2440
new-page,11,4,8905,14,3,8517
old-page,15,6,10594,16,6,11353
new-page,11,7,16981,8,1,2061
new-page,5,2,5463,6,2,4262
old-page,6,4,12216,4,2,5040
old-page,10,5,12388,7,3,9105
old-page,12,7,17793,12,3,6036
old-page,4,3,7711,6,1,3566
new-page,18,7,21210,16,3,8125
old-page,7,3,8078,7,4,10381
old-page,6,2,4734,7,5,12221
old-page,13,3,5997,7,2,3844
new-page,16,6,21168,16,6,18918
old-page,13,5,11240,12,2,4658
new-page,8,4,8328,11,2,5033
new-page,15,5,8325,15,4,5842
new-page,11,6,10075,13,5,8421
