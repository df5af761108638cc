group,visits_before,purchases_before,spend_cents_before,visits,purchases,spend_cents
treatment,9,1,1579,9,2,3037
control,7,4,9289,5,1,2255
treatment,5,0,0,6,3,5942
treatment,5,2,3448,7,3,4823
treatment,11,1,1841,11,6,11433
control,10,3,7866,9,4,10728
control,16,6,15715,17,7,20169
treatment,11,4,10295,11,9,19648
control,9,2,5824,7,1,2582
treatment,18,7,20464,16,7,22347
treatment,15,7,18071,16,8,19341
control,6,0,0,5,0,0
control,16,9,29730,15,9,33130
treatment,12,5,13626,12,7,20202
control,9,4,8046,9,5,9897
control,15,8,14835,14,7,12087
control,12,4,11047,13,6,16069
control,8,3,5015,7,3,5512
treatment,13,5,8837,11,5,8266
control,8,3,4219,9,5,7530
control,10,4,9530,11,3,7896
control,16,7,16787,17,9,22806
control,15,7,18959,15,4,9862
control,13,6,12430,13,5,10581
treatment,16,7,13469,13,5,9397
control,17,5,11216,16,2,4242
treatment,9,5,8298,14,3,5443
control,13,5,9293,14,5,9022
treatment,10,4,6496,12,5,8384
treatment,5,1,2240,7,0,0
treatment,6,1,2424,7,4,9820
control,8,5,14050,4,3,9843
treatment,15,6,16889,13,10,29637
treatment,15,4,12115,14,9,24382
control,9,6,18311,7,2,5499
control,8,5,13722,9,3,7836
control,13,6,9766,12,5,8712
treatment,14,3,8888,11,1,3063
treatment,10,2,3820,7,4,8329
treatment,10,5,9159,11,7,10988
treatment,11,5,11488,11,3,8084
control,17,7,11356,14,5,8442
treatment,10,2,3192,12,7,10024
treatment,16,10,19656,17,5,10175
treatment,10,6,17629,9,5,13459
control,13,4,10404,12,6,16941
control,19,8,23720,14,5,15491
treatment,7,4,7824,8,6,10930
treatment,11,5,17342,12,5,16868
control,10,6,18103,15,8,20715
treatment,10,4,7413,8,6,12817
treatment,12,3,9835,12,7,21911
control,8,4,8645,9,4,8652
treatment,13,5,9338,15,8,13225
control,10,4,7424,7,3,5569
control,8,4,8820,14,4,9366
treatment,12,7,22397,11,5,16329
treatment,15,6,20458,11,6,19333
control,14,7,15215,14,6,14162
treatment,16,9,25068,16,8,21242
treatment,11,3,5854,11,6,13725
control,10,5,15840,12,6,17192
treatment,14,5,17452,12,7,26328
control,15,8,19639,17,10,20857
treatment,11,2,7119,12,5,17537
control,6,5,7829,8,5,8382
treatment,11,5,17013,15,8,29106
control,16,8,23408,15,4,13380
control,8,2,6750,8,4,12456
treatment,10,4,8601,14,5,10996
treatment,6,1,2908,7,1,2426
control,18,9,28418,14,2,6839
treatment,10,3,5451,10,5,9504
control,12,4,12732,11,3,9250
treatment,14,2,4142,14,10,21032
control,14,8,17921,13,3,7241
control,16,3,5630,17,6,11129
treatment,11,2,3928,12,8,15446
control,4,2,5008,8,4,9739
control,6,1,2900,5,1,3433
