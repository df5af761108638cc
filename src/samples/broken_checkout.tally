93 control,0,0,0,1,0,0
1 control,0,0,0,1,1,239
1 control,0,0,0,1,1,292
1 control,0,0,0,1,1,476
1 control,0,0,0,1,1,505
1 control,0,0,0,1,1,528
1 control,0,0,0,1,1,545
1 control,0,0,0,1,1,614
1 control,0,0,0,1,1,619
1 control,0,0,0,1,1,630
1 control,0,0,0,1,1,667
1 control,0,0,0,1,1,804
1 control,0,0,0,1,1,854
1 control,0,0,0,1,1,887
1 control,0,0,0,1,1,1014
1 control,0,0,0,1,1,1087
1 control,0,0,0,1,1,1099
1 control,0,0,0,1,1,1174
1 control,0,0,0,1,1,1219
1 control,0,0,0,1,1,1229
1 control,0,0,0,1,1,1275
1 control,0,0,0,1,1,1330
1 control,0,0,0,1,1,1423
1 control,0,0,0,1,1,1484
1 control,0,0,0,1,1,1514
1 control,0,0,0,1,1,1557
1 control,0,0,0,1,1,1679
1 control,0,0,0,1,1,1725
1 control,0,0,0,1,1,1736
1 control,0,0,0,1,1,1880
1 control,0,0,0,1,1,1995
1 control,0,0,0,1,1,2156
1 control,0,0,0,1,1,2182
1 control,0,0,0,1,1,2252
1 control,0,0,0,1,1,2316
1 control,0,0,0,1,1,2386
1 control,0,0,0,1,1,2421
1 control,0,0,0,1,1,2436
1 control,0,0,0,1,1,2502
1 control,0,0,0,1,1,2577
1 control,0,0,0,1,1,2594
1 control,0,0,0,1,1,2659
1 control,0,0,0,1,1,3273
1 control,0,0,0,1,1,3324
1 control,0,0,0,1,1,3329
1 control,0,0,0,1,1,3330
1 control,0,0,0,1,1,3334
1 control,0,0,0,1,1,3660
1 control,0,0,0,1,1,3675
1 control,0,0,0,1,1,4117
1 control,0,0,0,1,1,4190
1 control,0,0,0,1,1,4405
1 control,0,0,0,1,1,4849
1 control,0,0,0,1,1,4898
1 control,0,0,0,1,1,5697
1 control,0,0,0,1,1,5885
1 control,0,0,0,1,1,7479
1 control,0,0,0,1,1,12409
1 control,0,0,0,1,1,12655
87 control,0,0,0,2,0,0
1 control,0,0,0,2,1,221
1 control,0,0,0,2,1,316
1 control,0,0,0,2,1,352
1 control,0,0,0,2,1,437
1 control,0,0,0,2,1,468
1 control,0,0,0,2,1,511
1 control,0,0,0,2,1,515
1 control,0,0,0,2,1,525
1 control,0,0,0,2,1,576
1 control,0,0,0,2,1,582
1 control,0,0,0,2,1,629
1 control,0,0,0,2,1,630
1 control,0,0,0,2,1,722
1 control,0,0,0,2,1,744
1 control,0,0,0,2,1,858
1 control,0,0,0,2,1,981
1 control,0,0,0,2,1,1133
1 control,0,0,0,2,1,1147
1 control,0,0,0,2,1,1195
1 control,0,0,0,2,1,1287
1 control,0,0,0,2,1,1390
1 control,0,0,0,2,1,1431
1 control,0,0,0,2,1,1550
1 control,0,0,0,2,1,1596
1 control,0,0,0,2,1,1642
1 control,0,0,0,2,1,1706
1 control,0,0,0,2,1,1716
1 control,0,0,0,2,1,1741
1 control,0,0,0,2,1,1795
1 control,0,0,0,2,1,1810
1 control,0,0,0,2,1,1980
1 control,0,0,0,2,1,2022
1 control,0,0,0,2,1,2040
1 control,0,0,0,2,1,2070
1 control,0,0,0,2,1,2129
1 control,0,0,0,2,1,2145
1 control,0,0,0,2,1,2185
1 control,0,0,0,2,1,2229
1 control,0,0,0,2,1,2334
1 control,0,0,0,2,1,2365
1 control,0,0,0,2,1,2386
1 control,0,0,0,2,1,2547
1 control,0,0,0,2,1,2680
1 control,0,0,0,2,1,2699
1 control,0,0,0,2,1,2754
1 control,0,0,0,2,1,3197
1 control,0,0,0,2,1,3206
1 control,0,0,0,2,1,3277
1 control,0,0,0,2,1,3299
1 control,0,0,0,2,1,3746
1 control,0,0,0,2,1,3880
1 control,0,0,0,2,1,3883
1 control,0,0,0,2,1,3904
1 control,0,0,0,2,1,4084
1 control,0,0,0,2,1,6382
1 control,0,0,0,2,1,6506
1 control,0,0,0,2,1,6570
1 control,0,0,0,2,1,6899
1 control,0,0,0,2,1,7254
1 control,0,0,0,2,1,7611
1 control,0,0,0,2,1,7689
1 control,0,0,0,2,1,8079
1 control,0,0,0,2,1,8237
1 control,0,0,0,2,1,9757
93 control,0,0,0,3,0,0
1 control,0,0,0,3,1,385
1 control,0,0,0,3,1,393
1 control,0,0,0,3,1,408
1 control,0,0,0,3,1,463
1 control,0,0,0,3,1,469
1 control,0,0,0,3,1,490
1 control,0,0,0,3,1,540
1 control,0,0,0,3,1,616
1 control,0,0,0,3,1,679
1 control,0,0,0,3,1,742
1 control,0,0,0,3,1,743
1 control,0,0,0,3,1,814
1 control,0,0,0,3,1,862
1 control,0,0,0,3,1,945
1 control,0,0,0,3,1,1002
1 control,0,0,0,3,1,1032
1 control,0,0,0,3,1,1078
1 control,0,0,0,3,1,1100
1 control,0,0,0,3,1,1248
1 control,0,0,0,3,1,1252
2 control,0,0,0,3,1,1358
1 control,0,0,0,3,1,1361
1 control,0,0,0,3,1,1492
1 control,0,0,0,3,1,1500
1 control,0,0,0,3,1,1547
1 control,0,0,0,3,1,1566
1 control,0,0,0,3,1,1582
1 control,0,0,0,3,1,1831
1 control,0,0,0,3,1,1849
1 control,0,0,0,3,1,1899
1 control,0,0,0,3,1,2025
1 control,0,0,0,3,1,2047
1 control,0,0,0,3,1,2117
1 control,0,0,0,3,1,2254
1 control,0,0,0,3,1,2258
1 control,0,0,0,3,1,2530
1 control,0,0,0,3,1,2557
1 control,0,0,0,3,1,2704
1 control,0,0,0,3,1,2845
1 control,0,0,0,3,1,3114
1 control,0,0,0,3,1,3143
1 control,0,0,0,3,1,3306
1 control,0,0,0,3,1,3396
1 control,0,0,0,3,1,3406
1 control,0,0,0,3,1,3554
1 control,0,0,0,3,1,3677
1 control,0,0,0,3,1,4267
1 control,0,0,0,3,1,4349
1 control,0,0,0,3,1,4373
1 control,0,0,0,3,1,4596
1 control,0,0,0,3,1,4668
1 control,0,0,0,3,1,4930
1 control,0,0,0,3,1,5502
1 control,0,0,0,3,1,6300
1 control,0,0,0,3,1,8085
1 control,0,0,0,3,1,9495
1 control,0,0,0,3,1,10659
1 control,0,0,0,3,1,13809
1 control,0,0,0,3,1,15802
1 control,0,0,0,3,1,17367
87 control,0,0,0,4,0,0
1 control,0,0,0,4,1,180
1 control,0,0,0,4,1,245
1 control,0,0,0,4,1,263
1 control,0,0,0,4,1,264
1 control,0,0,0,4,1,289
1 control,0,0,0,4,1,301
1 control,0,0,0,4,1,425
1 control,0,0,0,4,1,452
1 control,0,0,0,4,1,534
1 control,0,0,0,4,1,631
1 control,0,0,0,4,1,660
1 control,0,0,0,4,1,784
1 control,0,0,0,4,1,793
1 control,0,0,0,4,1,898
1 control,0,0,0,4,1,1006
1 control,0,0,0,4,1,1351
1 control,0,0,0,4,1,1407
1 control,0,0,0,4,1,1418
1 control,0,0,0,4,1,1421
1 control,0,0,0,4,1,1514
1 control,0,0,0,4,1,1603
1 control,0,0,0,4,1,1614
1 control,0,0,0,4,1,1652
1 control,0,0,0,4,1,1676
1 control,0,0,0,4,1,1731
1 control,0,0,0,4,1,1732
1 control,0,0,0,4,1,1930
1 control,0,0,0,4,1,1994
1 control,0,0,0,4,1,2316
1 control,0,0,0,4,1,2335
1 control,0,0,0,4,1,2352
1 control,0,0,0,4,1,2380
1 control,0,0,0,4,1,2506
1 control,0,0,0,4,1,2564
1 control,0,0,0,4,1,2623
1 control,0,0,0,4,1,2652
1 control,0,0,0,4,1,2836
1 control,0,0,0,4,1,2870
1 control,0,0,0,4,1,2873
1 control,0,0,0,4,1,2959
1 control,0,0,0,4,1,3101
1 control,0,0,0,4,1,3149
1 control,0,0,0,4,1,3238
1 control,0,0,0,4,1,3943
1 control,0,0,0,4,1,3981
1 control,0,0,0,4,1,4455
1 control,0,0,0,4,1,4480
1 control,0,0,0,4,1,4547
1 control,0,0,0,4,1,5231
1 control,0,0,0,4,1,5353
1 control,0,0,0,4,1,5412
1 control,0,0,0,4,1,5883
1 control,0,0,0,4,1,7439
1 control,0,0,0,4,1,9232
1 control,0,0,0,4,1,11409
1 control,0,0,0,4,1,13492
1 control,0,0,0,4,1,21245
35 treatment,0,0,0,1,0,0
37 treatment,0,0,0,2,0,0
35 treatment,0,0,0,3,0,0
43 treatment,0,0,0,4,0,0
