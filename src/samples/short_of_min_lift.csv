group,visits_before,purchases_before,spend_cents_before,visits,purchases,spend_cents
control,12,6,8350,14,8,12821
treatment,16,6,10903,14,6,10087
control,7,2,4852,2,0,0
control,12,3,8770,11,3,7755
treatment,12,4,12373,9,6,20703
control,11,4,8595,13,5,9590
control,8,2,4027,7,5,11310
control,9,5,9011,9,0,0
treatment,15,6,17904,16,11,34673
control,5,2,3559,8,3,6307
treatment,9,6,23148,9,4,15652
control,16,5,10706,14,2,4291
treatment,17,6,10094,15,6,11505
control,14,5,14863,13,5,16283
treatment,13,5,11012,14,7,16680
control,15,2,6389,14,8,26220
treatment,12,7,23115,13,7,24363
control,13,7,18316,17,9,18603
control,12,3,7766,10,3,6299
control,5,0,0,9,5,16178
treatment,11,2,3492,13,9,14105
control,11,6,15022,11,5,13795
treatment,16,5,9770,14,10,19316
treatment,5,2,6897,6,5,17788
treatment,16,7,14926,16,9,19289
control,13,9,14274,12,4,5176
treatment,10,3,7242,10,7,18859
treatment,11,4,12338,11,9,25390
control,11,3,9833,11,5,17813
treatment,11,3,10813,12,8,26845
treatment,16,9,25109,13,10,27812
control,12,7,15086,11,3,7347
treatment,10,6,13881,12,7,17008
treatment,10,3,4246,6,2,3579
control,7,0,0,9,4,10980
control,11,4,7768,10,4,6943
control,9,4,14121,8,3,10678
control,14,7,9533,11,5,7113
treatment,8,2,6554,9,5,15536
treatment,16,6,16921,17,7,16129
treatment,14,4,9350,12,5,12517
treatment,11,2,4654,12,7,16605
control,11,4,10754,15,6,16039
treatment,9,3,8127,7,4,10125
control,10,5,8696,6,5,8861
control,11,3,12093,14,5,14406
treatment,9,2,7469,10,8,25405
treatment,16,5,14306,16,9,26116
control,16,5,16510,15,3,11563
control,9,3,7529,6,3,8573
treatment,15,5,14108,16,9,26525
treatment,16,5,14755,15,5,13923
treatment,13,5,15737,13,7,19532
control,12,4,10104,13,7,17796
control,9,0,0,9,6,15331
control,10,7,18682,9,4,11001
treatment,15,6,12066,13,8,17148
control,17,5,10427,12,7,14338
treatment,5,2,4800,6,4,11335
treatment,12,7,19957,12,3,8457
