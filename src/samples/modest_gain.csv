group,visits_before,purchases_before,spend_cents_before,visits,purchases,spend_cents
treatment,16,7,19258,17,11,33804
treatment,14,4,9896,15,8,20648
control,15,8,26703,14,4,14306
control,15,6,15704,13,4,10416
treatment,11,3,8564,10,3,8337
treatment,9,2,3535,10,6,11410
treatment,13,5,16221,14,3,9040
treatment,8,1,2816,9,5,12221
treatment,13,3,9926,16,7,20045
treatment,15,6,9194,14,9,14399
control,14,7,23543,13,4,13565
control,7,4,8983,6,3,6493
control,7,5,9819,10,6,12331
control,6,2,4552,7,5,11299
treatment,14,6,10386,11,6,10392
treatment,13,5,8089,13,5,7905
control,11,4,7503,13,8,14802
control,14,5,12391,15,7,18628
control,12,4,10939,9,3,8546
control,12,5,17656,10,3,10363
treatment,11,4,10540,14,7,18489
treatment,12,3,10363,14,7,21858
treatment,16,4,10747,13,6,14478
treatment,14,8,19970,13,4,11515
control,12,0,0,12,4,7260
control,8,2,5502,8,5,12055
treatment,13,7,23088,11,7,24515
treatment,8,4,11238,12,4,13420
treatment,6,2,4901,6,3,7790
control,10,4,11914,9,6,15988
treatment,15,4,12897,12,4,13528
treatment,9,4,7053,9,6,10530
control,15,6,17505,10,3,9051
treatment,18,9,24688,16,3,9801
control,8,2,7157,11,4,14286
control,11,5,8585,11,4,7292
treatment,9,0,0,10,6,14915
control,9,1,2619,8,3,7704
treatment,14,5,14045,14,8,24040
control,5,4,6986,9,3,5136
treatment,15,8,24512,14,8,27474
control,14,9,22728,13,7,19183
control,7,4,12823,9,5,17775
treatment,14,6,19039,13,8,24716
control,14,6,19309,9,1,2971
treatment,15,2,7141,13,10,34263
control,12,5,16138,12,4,12715
control,13,7,10635,11,4,5863
treatment,9,4,10081,11,2,4699
treatment,16,5,10286,15,9,16936
treatment,8,4,12336,10,3,8991
control,14,9,27755,13,5,15434
treatment,9,5,7237,8,4,5610
control,10,1,3203,9,4,11777
control,10,8,18931,9,4,10275
control,13,6,16159,15,5,14724
treatment,12,5,8351,13,7,10004
control,14,5,12159,14,5,12529
control,11,8,18580,13,5,10961
control,13,5,7743,16,8,11144
treatment,15,9,21192,13,6,13160
control,6,5,17068,7,4,14695
control,12,6,17122,14,7,17642
control,15,7,23801,16,6,20062
control,5,2,3634,6,3,5717
treatment,9,4,12845,8,6,19612
control,21,8,15026,16,5,8070
treatment,9,6,13412,9,2,4682
control,14,5,13901,13,7,19159
treatment,16,7,18084,18,10,25931
control,14,4,10257,17,8,23483
treatment,10,5,10175,12,6,13662
treatment,9,5,12605,10,7,17567
treatment,10,3,4684,11,7,11054
treatment,7,2,3170,12,5,7416
control,12,5,7732,12,5,7938
treatment,4,2,6182,6,4,12076
treatment,17,4,13526,16,9,31038
control,10,3,6470,10,8,16412
control,12,4,13207,14,5,15860
