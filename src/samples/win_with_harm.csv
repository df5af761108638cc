group,visits_before,purchases_before,spend_cents_before,visits,purchases,spend_cents
treatment,11,2,3789,8,6,9329
treatment,5,2,4589,7,5,14221
treatment,17,8,16002,14,11,24603
treatment,6,4,9500,4,3,6155
treatment,14,4,13525,7,6,18948
control,7,1,2487,7,4,11384
control,15,8,18520,15,9,20768
treatment,19,5,14058,12,10,28168
treatment,12,5,12814,12,8,23999
control,13,2,4705,14,6,12137
control,12,2,3281,12,4,7452
treatment,15,9,14326,12,7,13070
treatment,7,4,5680,6,5,8674
control,7,3,9351,8,3,9308
treatment,5,0,0,4,3,6714
control,17,12,17876,17,5,7894
control,14,6,12675,14,6,11099
control,6,2,4554,8,4,11181
treatment,12,7,23297,10,7,21954
control,7,4,13747,7,4,14823
treatment,9,5,14703,10,9,25961
control,14,8,24394,15,6,15627
control,6,0,0,5,1,3348
treatment,18,7,21210,12,10,31351
control,12,2,3773,11,5,10787
control,7,3,8575,11,1,3113
treatment,15,6,9226,8,5,8023
treatment,7,3,7405,5,5,10507
control,6,1,1785,12,2,3083
treatment,9,1,2542,6,5,13999
treatment,11,3,10882,5,4,13235
treatment,17,10,19221,12,9,16758
treatment,10,7,20142,4,3,7398
treatment,6,1,3064,5,4,9773
treatment,11,3,11314,9,8,27299
control,14,7,19384,11,6,15792
control,7,1,2958,6,3,7627
control,17,5,14156,14,6,18220
control,13,4,8201,13,4,8309
treatment,5,2,4190,7,5,9301
treatment,7,4,13088,6,4,12910
control,12,5,16125,12,6,19299
control,8,3,9162,11,5,14628
control,5,1,1653,8,3,5107
treatment,14,4,11545,9,8,24720
control,15,3,6494,12,1,2440
control,5,0,0,8,2,4864
treatment,11,4,7769,4,3,7176
treatment,10,5,8910,6,6,10651
treatment,17,8,14566,13,8,13606
control,12,6,10876,12,6,14274
treatment,2,0,0,4,4,10357
control,15,6,17078,14,4,11322
control,11,3,9191,8,4,13766
treatment,16,6,12719,10,8,16632
control,13,9,22012,11,4,8908
control,13,3,10334,15,3,9644
control,11,3,7458,11,7,15123
control,12,6,15407,9,5,13327
treatment,15,4,7597,14,10,20509
