group,visits_before,purchases_before,spend_cents_before,visits,purchases,spend_cents
control,12,4,7951,10,7,15716
treatment,10,4,15119,7,3,9928
control,10,3,7893,12,4,10141
control,13,4,9999,14,4,9351
treatment,7,3,4768,9,1,1996
treatment,7,2,6133,6,3,6417
treatment,10,6,19487,12,6,19851
treatment,17,9,26961,14,6,20234
treatment,8,5,7290,7,4,5851
treatment,9,3,7901,9,2,4822
control,10,7,16746,12,4,8204
treatment,11,4,9362,12,8,22992
treatment,9,3,8214,11,6,14922
treatment,15,6,21529,13,3,10564
treatment,9,2,3028,11,5,6675
treatment,12,6,19368,12,5,15205
treatment,9,4,11293,8,3,8010
treatment,14,4,12067,14,7,21022
control,4,1,2177,3,2,3017
control,11,6,20329,9,3,9187
treatment,7,4,11235,5,1,3447
control,10,2,3682,15,1,2092
control,15,8,24668,15,4,13058
control,3,1,2020,8,1,2959
treatment,12,4,8787,12,5,10274
control,6,3,10032,9,5,15508
treatment,15,7,23822,14,8,30194
control,6,2,4912,10,2,6678
control,13,1,2052,11,6,14847
treatment,9,3,5230,14,8,13003
control,4,0,0,7,3,5848
control,12,6,9742,13,3,5044
control,12,6,12093,14,5,9904
treatment,10,7,22284,13,10,31569
control,10,1,3038,7,4,13337
control,12,4,6902,13,5,9393
control,13,6,17105,14,6,17226
control,13,7,20385,11,1,3182
control,15,9,27430,14,8,24179
treatment,12,6,13528,13,9,18681
treatment,13,8,21838,14,8,22531
control,11,5,8016,10,4,7808
treatment,15,6,13986,15,7,17693
treatment,12,6,21366,11,8,24311
control,10,4,10454,8,3,7687
treatment,7,1,2098,8,2,4344
control,10,3,5189,8,3,4697
treatment,14,4,12276,11,6,21078
control,14,8,27900,13,5,16711
control,11,4,8776,11,4,9235
control,11,3,9170,10,2,5547
treatment,7,2,5479,8,1,3451
treatment,19,7,13911,17,7,12173
control,7,1,2153,5,0,0
control,5,1,2605,5,2,6123
treatment,16,7,18780,13,8,23461
treatment,9,5,8498,11,4,7812
control,10,5,13073,14,7,16019
treatment,17,4,10839,14,8,19821
control,10,4,11124,8,5,12916
