group,visits_before,purchases_before,spend_cents_before,visits,purchases,spend_cents
treatment,4,2,11423,9,7,20571
treatment,18,6,16794,20,18,57016
treatment,0,0,0,9,9,18464
treatment,0,0,0,5,4,12486
control,9,5,17043,3,2,6822
treatment,2,1,607,3,3,7129
control,3,1,3078,6,3,8464
treatment,15,8,25969,16,12,34967
treatment,0,0,0,1,1,2610
treatment,10,5,11457,14,9,25579
treatment,0,0,0,6,6,21148
control,5,2,6088,3,1,4381
treatment,0,0,0,6,5,15369
treatment,0,0,0,2,2,7545
control,2,0,0,3,1,3625
treatment,0,0,0,2,2,16113
treatment,0,0,0,3,2,4044
treatment,6,2,4223,5,3,9095
treatment,0,0,0,5,3,7907
control,19,9,46678,16,3,10712
treatment,12,7,9869,15,11,24462
control,0,0,0,1,1,1268
control,14,7,25212,12,5,16117
treatment,2,1,-85,7,7,41461
treatment,4,1,4032,2,1,-1914
control,5,3,9566,8,3,5334
treatment,4,0,0,3,3,10201
treatment,5,1,1303,3,3,5773
control,19,7,29105,24,13,52757
treatment,2,0,0,2,2,4396
control,0,0,0,1,0,0
treatment,0,0,0,13,8,18391
treatment,0,0,0,2,1,6189
treatment,7,1,7598,13,11,35173
treatment,10,3,5842,8,6,14419
treatment,9,5,21892,11,10,30838
treatment,2,0,0,4,4,13101
treatment,1,1,2439,5,3,6962
treatment,7,2,3800,11,9,15024
control,0,0,0,2,0,0
treatment,0,0,0,4,4,7296
treatment,11,2,7071,10,6,17532
treatment,2,0,0,7,5,15606
treatment,1,0,0,2,2,3051
treatment,0,0,0,2,2,3746
treatment,0,0,0,4,4,10848
control,4,0,0,7,3,23278
treatment,9,3,14512,4,3,5057
control,10,1,1485,8,0,0
treatment,1,1,5365,1,0,0
treatment,0,0,0,2,2,3866
treatment,0,0,0,4,3,6554
treatment,0,0,0,1,0,-1801
treatment,6,1,4835,7,5,19069
treatment,3,0,0,4,4,7722
treatment,2,0,0,6,5,11259
treatment,1,0,0,2,2,5448
control,11,7,11305,9,3,2838
control,7,3,4940,9,2,2406
control,2,1,1501,5,2,3182
control,9,3,7690,11,4,8919
treatment,0,0,0,1,1,2553
control,0,0,0,2,0,0
control,1,0,0,2,0,0
treatment,0,0,0,3,3,18532
control,1,0,0,6,1,2362
treatment,1,0,0,2,2,2831
treatment,4,0,0,1,1,3160
treatment,9,5,11362,4,3,6089
treatment,24,7,12347,20,18,59395
treatment,5,2,14200,7,6,24014
treatment,0,0,0,3,2,7027
control,1,0,0,3,0,0
treatment,0,0,0,7,7,26158
treatment,3,1,3963,1,1,5787
control,3,2,6346,6,3,8300
control,0,0,0,8,3,7802
treatment,0,0,0,11,7,14554
treatment,8,2,5131,5,3,5935
control,0,0,0,1,1,4115
control,2,1,6846,6,3,8810
treatment,5,2,7190,4,4,14919
treatment,0,0,0,6,6,32589
treatment,0,0,0,15,12,52110
treatment,2,0,0,5,4,23636
