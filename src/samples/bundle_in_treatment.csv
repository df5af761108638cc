group,visits_before,purchases_before,spend_cents_before,visits,purchases,spend_cents
control,0,0,0,1,0,0
control,0,0,0,1,0,0
control,0,0,0,1,0,0
control,0,0,0,1,0,0
control,0,0,0,1,0,0
control,0,0,0,1,0,0
control,0,0,0,1,0,0
control,0,0,0,1,0,0
control,0,0,0,1,0,0
control,0,0,0,1,0,0
control,0,0,0,1,0,0
control,0,0,0,1,0,0
control,0,0,0,1,0,0
control,0,0,0,1,0,0
control,0,0,0,1,0,0
control,0,0,0,1,0,0
control,0,0,0,1,0,0
control,0,0,0,1,0,0
control,0,0,0,1,0,0
control,0,0,0,1,0,0
control,0,0,0,1,0,0
control,0,0,0,1,0,0
control,0,0,0,1,0,0
control,0,0,0,1,0,0
control,0,0,0,1,0,0
control,0,0,0,1,0,0
control,0,0,0,1,0,0
control,0,0,0,1,0,0
control,0,0,0,1,0,0
control,0,0,0,1,0,0
control,0,0,0,1,0,0
control,0,0,0,1,0,0
control,0,0,0,1,0,0
control,0,0,0,1,0,0
control,0,0,0,1,0,0
control,0,0,0,1,0,0
control,0,0,0,1,0,0
control,0,0,0,1,0,0
control,0,0,0,1,0,0
control,0,0,0,1,0,0
control,0,0,0,1,0,0
control,0,0,0,1,0,0
control,0,0,0,1,0,0
control,0,0,0,1,0,0
control,0,0,0,1,0,0
control,0,0,0,1,0,0
control,0,0,0,1,0,0
control,0,0,0,1,0,0
control,0,0,0,1,0,0
control,0,0,0,1,0,0
control,0,0,0,1,0,0
control,0,0,0,1,0,0
control,0,0,0,1,0,0
control,0,0,0,1,0,0
control,0,0,0,1,0,0
control,0,0,0,1,0,0
control,0,0,0,1,0,0
control,0,0,0,1,0,0
control,0,0,0,1,0,0
control,0,0,0,1,0,0
control,0,0,0,1,0,0
control,0,0,0,1,0,0
control,0,0,0,1,0,0
control,0,0,0,1,0,0
control,0,0,0,1,0,0
control,0,0,0,1,0,0
control,0,0,0,1,0,0
control,0,0,0,1,0,0
control,0,0,0,1,0,0
control,0,0,0,1,0,0
control,0,0,0,1,0,0
control,0,0,0,1,0,0
control,0,0,0,1,0,0
control,0,0,0,1,0,0
control,0,0,0,1,0,0
control,0,0,0,1,0,0
control,0,0,0,1,0,0
control,0,0,0,1,0,0
control,0,0,0,1,0,0
control,0,0,0,1,0,0
control,0,0,0,1,0,0
control,0,0,0,1,0,0
control,0,0,0,1,0,0
control,0,0,0,1,0,0
control,0,0,0,1,0,0
control,0,0,0,1,0,0
control,0,0,0,1,0,0
control,0,0,0,1,0,0
control,0,0,0,1,0,0
control,0,0,0,1,0,0
control,0,0,0,1,0,0
control,0,0,0,1,0,0
control,0,0,0,1,0,0
control,0,0,0,1,1,239
control,0,0,0,1,1,292
control,0,0,0,1,1,476
control,0,0,0,1,1,505
control,0,0,0,1,1,528
control,0,0,0,1,1,545
control,0,0,0,1,1,614
control,0,0,0,1,1,619
control,0,0,0,1,1,630
control,0,0,0,1,1,667
control,0,0,0,1,1,804
control,0,0,0,1,1,854
control,0,0,0,1,1,887
control,0,0,0,1,1,1014
control,0,0,0,1,1,1087
control,0,0,0,1,1,1099
control,0,0,0,1,1,1174
control,0,0,0,1,1,1219
control,0,0,0,1,1,1229
control,0,0,0,1,1,1275
control,0,0,0,1,1,1330
control,0,0,0,1,1,1423
control,0,0,0,1,1,1484
control,0,0,0,1,1,1514
control,0,0,0,1,1,1557
control,0,0,0,1,1,1679
control,0,0,0,1,1,1725
control,0,0,0,1,1,1736
control,0,0,0,1,1,1880
control,0,0,0,1,1,1995
control,0,0,0,1,1,2156
control,0,0,0,1,1,2182
control,0,0,0,1,1,2252
control,0,0,0,1,1,2316
control,0,0,0,1,1,2386
control,0,0,0,1,1,2421
control,0,0,0,1,1,2436
control,0,0,0,1,1,2502
control,0,0,0,1,1,2577
control,0,0,0,1,1,2594
control,0,0,0,1,1,2659
control,0,0,0,1,1,3273
control,0,0,0,1,1,3324
control,0,0,0,1,1,3329
control,0,0,0,1,1,3330
control,0,0,0,1,1,3334
control,0,0,0,1,1,3660
control,0,0,0,1,1,3675
control,0,0,0,1,1,4117
control,0,0,0,1,1,4190
control,0,0,0,1,1,4405
control,0,0,0,1,1,4849
control,0,0,0,1,1,4898
control,0,0,0,1,1,5697
control,0,0,0,1,1,5885
control,0,0,0,1,1,7479
control,0,0,0,1,1,12409
control,0,0,0,1,1,12655
control,0,0,0,2,0,0
control,0,0,0,2,0,0
control,0,0,0,2,0,0
control,0,0,0,2,0,0
control,0,0,0,2,0,0
control,0,0,0,2,0,0
control,0,0,0,2,0,0
control,0,0,0,2,0,0
control,0,0,0,2,0,0
control,0,0,0,2,0,0
control,0,0,0,2,0,0
control,0,0,0,2,0,0
control,0,0,0,2,0,0
control,0,0,0,2,0,0
control,0,0,0,2,0,0
control,0,0,0,2,0,0
control,0,0,0,2,0,0
control,0,0,0,2,0,0
control,0,0,0,2,0,0
control,0,0,0,2,0,0
control,0,0,0,2,0,0
control,0,0,0,2,0,0
control,0,0,0,2,0,0
control,0,0,0,2,0,0
control,0,0,0,2,0,0
control,0,0,0,2,0,0
control,0,0,0,2,0,0
control,0,0,0,2,0,0
control,0,0,0,2,0,0
control,0,0,0,2,0,0
control,0,0,0,2,0,0
control,0,0,0,2,0,0
control,0,0,0,2,0,0
control,0,0,0,2,0,0
control,0,0,0,2,0,0
control,0,0,0,2,0,0
control,0,0,0,2,0,0
control,0,0,0,2,0,0
control,0,0,0,2,0,0
control,0,0,0,2,0,0
control,0,0,0,2,0,0
control,0,0,0,2,0,0
control,0,0,0,2,0,0
control,0,0,0,2,0,0
control,0,0,0,2,0,0
control,0,0,0,2,0,0
control,0,0,0,2,0,0
control,0,0,0,2,0,0
control,0,0,0,2,0,0
control,0,0,0,2,0,0
control,0,0,0,2,0,0
control,0,0,0,2,0,0
control,0,0,0,2,0,0
control,0,0,0,2,0,0
control,0,0,0,2,0,0
control,0,0,0,2,0,0
control,0,0,0,2,0,0
control,0,0,0,2,0,0
control,0,0,0,2,0,0
control,0,0,0,2,0,0
control,0,0,0,2,0,0
control,0,0,0,2,0,0
control,0,0,0,2,0,0
control,0,0,0,2,0,0
control,0,0,0,2,0,0
control,0,0,0,2,0,0
control,0,0,0,2,0,0
control,0,0,0,2,0,0
control,0,0,0,2,0,0
control,0,0,0,2,0,0
control,0,0,0,2,0,0
control,0,0,0,2,0,0
control,0,0,0,2,0,0
control,0,0,0,2,0,0
control,0,0,0,2,0,0
control,0,0,0,2,0,0
control,0,0,0,2,0,0
control,0,0,0,2,0,0
control,0,0,0,2,0,0
control,0,0,0,2,0,0
control,0,0,0,2,0,0
control,0,0,0,2,0,0
control,0,0,0,2,0,0
control,0,0,0,2,0,0
control,0,0,0,2,0,0
control,0,0,0,2,0,0
control,0,0,0,2,0,0
control,0,0,0,2,1,221
control,0,0,0,2,1,316
control,0,0,0,2,1,352
control,0,0,0,2,1,437
control,0,0,0,2,1,468
control,0,0,0,2,1,511
control,0,0,0,2,1,515
control,0,0,0,2,1,525
control,0,0,0,2,1,576
control,0,0,0,2,1,582
control,0,0,0,2,1,629
control,0,0,0,2,1,630
control,0,0,0,2,1,722
control,0,0,0,2,1,744
control,0,0,0,2,1,858
control,0,0,0,2,1,981
control,0,0,0,2,1,1133
control,0,0,0,2,1,1147
control,0,0,0,2,1,1195
control,0,0,0,2,1,1287
control,0,0,0,2,1,1390
control,0,0,0,2,1,1431
control,0,0,0,2,1,1550
control,0,0,0,2,1,1596
control,0,0,0,2,1,1642
control,0,0,0,2,1,1706
control,0,0,0,2,1,1716
control,0,0,0,2,1,1741
control,0,0,0,2,1,1795
control,0,0,0,2,1,1810
control,0,0,0,2,1,1980
control,0,0,0,2,1,2022
control,0,0,0,2,1,2040
control,0,0,0,2,1,2070
control,0,0,0,2,1,2129
control,0,0,0,2,1,2145
control,0,0,0,2,1,2185
control,0,0,0,2,1,2229
control,0,0,0,2,1,2334
control,0,0,0,2,1,2365
control,0,0,0,2,1,2386
control,0,0,0,2,1,2547
control,0,0,0,2,1,2680
control,0,0,0,2,1,2699
control,0,0,0,2,1,2754
control,0,0,0,2,1,3197
control,0,0,0,2,1,3206
control,0,0,0,2,1,3277
control,0,0,0,2,1,3299
control,0,0,0,2,1,3746
control,0,0,0,2,1,3880
control,0,0,0,2,1,3883
control,0,0,0,2,1,3904
control,0,0,0,2,1,4084
control,0,0,0,2,1,6382
control,0,0,0,2,1,6506
control,0,0,0,2,1,6570
control,0,0,0,2,1,6899
control,0,0,0,2,1,7254
control,0,0,0,2,1,7611
control,0,0,0,2,1,7689
control,0,0,0,2,1,8079
control,0,0,0,2,1,8237
control,0,0,0,2,1,9757
control,0,0,0,3,0,0
control,0,0,0,3,0,0
control,0,0,0,3,0,0
control,0,0,0,3,0,0
control,0,0,0,3,0,0
control,0,0,0,3,0,0
control,0,0,0,3,0,0
control,0,0,0,3,0,0
control,0,0,0,3,0,0
control,0,0,0,3,0,0
control,0,0,0,3,0,0
control,0,0,0,3,0,0
control,0,0,0,3,0,0
control,0,0,0,3,0,0
control,0,0,0,3,0,0
control,0,0,0,3,0,0
control,0,0,0,3,0,0
control,0,0,0,3,0,0
control,0,0,0,3,0,0
control,0,0,0,3,0,0
control,0,0,0,3,0,0
control,0,0,0,3,0,0
control,0,0,0,3,0,0
control,0,0,0,3,0,0
control,0,0,0,3,0,0
control,0,0,0,3,0,0
control,0,0,0,3,0,0
control,0,0,0,3,0,0
control,0,0,0,3,0,0
control,0,0,0,3,0,0
control,0,0,0,3,0,0
control,0,0,0,3,0,0
control,0,0,0,3,0,0
control,0,0,0,3,0,0
control,0,0,0,3,0,0
control,0,0,0,3,0,0
control,0,0,0,3,0,0
control,0,0,0,3,0,0
control,0,0,0,3,0,0
control,0,0,0,3,0,0
control,0,0,0,3,0,0
control,0,0,0,3,0,0
control,0,0,0,3,0,0
control,0,0,0,3,0,0
control,0,0,0,3,0,0
control,0,0,0,3,0,0
control,0,0,0,3,0,0
control,0,0,0,3,0,0
control,0,0,0,3,0,0
control,0,0,0,3,0,0
control,0,0,0,3,0,0
control,0,0,0,3,0,0
control,0,0,0,3,0,0
control,0,0,0,3,0,0
control,0,0,0,3,0,0
control,0,0,0,3,0,0
control,0,0,0,3,0,0
control,0,0,0,3,0,0
control,0,0,0,3,0,0
control,0,0,0,3,0,0
control,0,0,0,3,0,0
control,0,0,0,3,0,0
control,0,0,0,3,0,0
control,0,0,0,3,0,0
control,0,0,0,3,0,0
control,0,0,0,3,0,0
control,0,0,0,3,0,0
control,0,0,0,3,0,0
control,0,0,0,3,0,0
control,0,0,0,3,0,0
control,0,0,0,3,0,0
control,0,0,0,3,0,0
control,0,0,0,3,0,0
control,0,0,0,3,0,0
control,0,0,0,3,0,0
control,0,0,0,3,0,0
control,0,0,0,3,0,0
control,0,0,0,3,0,0
control,0,0,0,3,0,0
control,0,0,0,3,0,0
control,0,0,0,3,0,0
control,0,0,0,3,0,0
control,0,0,0,3,0,0
control,0,0,0,3,0,0
control,0,0,0,3,0,0
control,0,0,0,3,0,0
control,0,0,0,3,0,0
control,0,0,0,3,0,0
control,0,0,0,3,0,0
control,0,0,0,3,0,0
control,0,0,0,3,0,0
control,0,0,0,3,0,0
control,0,0,0,3,0,0
control,0,0,0,3,1,385
control,0,0,0,3,1,393
control,0,0,0,3,1,408
control,0,0,0,3,1,463
control,0,0,0,3,1,469
control,0,0,0,3,1,490
control,0,0,0,3,1,540
control,0,0,0,3,1,616
control,0,0,0,3,1,679
control,0,0,0,3,1,742
control,0,0,0,3,1,743
control,0,0,0,3,1,814
control,0,0,0,3,1,862
control,0,0,0,3,1,945
control,0,0,0,3,1,1002
control,0,0,0,3,1,1032
control,0,0,0,3,1,1078
control,0,0,0,3,1,1100
control,0,0,0,3,1,1248
control,0,0,0,3,1,1252
control,0,0,0,3,1,1358
control,0,0,0,3,1,1358
control,0,0,0,3,1,1361
control,0,0,0,3,1,1492
control,0,0,0,3,1,1500
control,0,0,0,3,1,1547
control,0,0,0,3,1,1566
control,0,0,0,3,1,1582
control,0,0,0,3,1,1831
control,0,0,0,3,1,1849
control,0,0,0,3,1,1899
control,0,0,0,3,1,2025
control,0,0,0,3,1,2047
control,0,0,0,3,1,2117
control,0,0,0,3,1,2254
control,0,0,0,3,1,2258
control,0,0,0,3,1,2530
control,0,0,0,3,1,2557
control,0,0,0,3,1,2704
control,0,0,0,3,1,2845
control,0,0,0,3,1,3114
control,0,0,0,3,1,3143
control,0,0,0,3,1,3306
control,0,0,0,3,1,3396
control,0,0,0,3,1,3406
control,0,0,0,3,1,3554
control,0,0,0,3,1,3677
control,0,0,0,3,1,4267
control,0,0,0,3,1,4349
control,0,0,0,3,1,4373
control,0,0,0,3,1,4596
control,0,0,0,3,1,4668
control,0,0,0,3,1,4930
control,0,0,0,3,1,5502
control,0,0,0,3,1,6300
control,0,0,0,3,1,8085
control,0,0,0,3,1,9495
control,0,0,0,3,1,10659
control,0,0,0,3,1,13809
control,0,0,0,3,1,15802
control,0,0,0,3,1,17367
control,0,0,0,4,0,0
control,0,0,0,4,0,0
control,0,0,0,4,0,0
control,0,0,0,4,0,0
control,0,0,0,4,0,0
control,0,0,0,4,0,0
control,0,0,0,4,0,0
control,0,0,0,4,0,0
control,0,0,0,4,0,0
control,0,0,0,4,0,0
control,0,0,0,4,0,0
control,0,0,0,4,0,0
control,0,0,0,4,0,0
control,0,0,0,4,0,0
control,0,0,0,4,0,0
control,0,0,0,4,0,0
control,0,0,0,4,0,0
control,0,0,0,4,0,0
control,0,0,0,4,0,0
control,0,0,0,4,0,0
control,0,0,0,4,0,0
control,0,0,0,4,0,0
control,0,0,0,4,0,0
control,0,0,0,4,0,0
control,0,0,0,4,0,0
control,0,0,0,4,0,0
control,0,0,0,4,0,0
control,0,0,0,4,0,0
control,0,0,0,4,0,0
control,0,0,0,4,0,0
control,0,0,0,4,0,0
control,0,0,0,4,0,0
control,0,0,0,4,0,0
control,0,0,0,4,0,0
control,0,0,0,4,0,0
control,0,0,0,4,0,0
control,0,0,0,4,0,0
control,0,0,0,4,0,0
control,0,0,0,4,0,0
control,0,0,0,4,0,0
control,0,0,0,4,0,0
control,0,0,0,4,0,0
control,0,0,0,4,0,0
control,0,0,0,4,0,0
control,0,0,0,4,0,0
control,0,0,0,4,0,0
control,0,0,0,4,0,0
control,0,0,0,4,0,0
control,0,0,0,4,0,0
control,0,0,0,4,0,0
control,0,0,0,4,0,0
control,0,0,0,4,0,0
control,0,0,0,4,0,0
control,0,0,0,4,0,0
control,0,0,0,4,0,0
control,0,0,0,4,0,0
control,0,0,0,4,0,0
control,0,0,0,4,0,0
control,0,0,0,4,0,0
control,0,0,0,4,0,0
control,0,0,0,4,0,0
control,0,0,0,4,0,0
control,0,0,0,4,0,0
control,0,0,0,4,0,0
control,0,0,0,4,0,0
control,0,0,0,4,0,0
control,0,0,0,4,0,0
control,0,0,0,4,0,0
control,0,0,0,4,0,0
control,0,0,0,4,0,0
control,0,0,0,4,0,0
control,0,0,0,4,0,0
control,0,0,0,4,0,0
control,0,0,0,4,0,0
control,0,0,0,4,0,0
control,0,0,0,4,0,0
control,0,0,0,4,0,0
control,0,0,0,4,0,0
control,0,0,0,4,0,0
control,0,0,0,4,0,0
control,0,0,0,4,0,0
control,0,0,0,4,0,0
control,0,0,0,4,0,0
control,0,0,0,4,0,0
control,0,0,0,4,0,0
control,0,0,0,4,0,0
control,0,0,0,4,0,0
control,0,0,0,4,1,180
control,0,0,0,4,1,245
control,0,0,0,4,1,263
control,0,0,0,4,1,264
control,0,0,0,4,1,289
control,0,0,0,4,1,301
control,0,0,0,4,1,425
control,0,0,0,4,1,452
control,0,0,0,4,1,534
control,0,0,0,4,1,631
control,0,0,0,4,1,660
control,0,0,0,4,1,784
control,0,0,0,4,1,793
control,0,0,0,4,1,898
control,0,0,0,4,1,1006
control,0,0,0,4,1,1351
control,0,0,0,4,1,1407
control,0,0,0,4,1,1418
control,0,0,0,4,1,1421
control,0,0,0,4,1,1514
control,0,0,0,4,1,1603
control,0,0,0,4,1,1614
control,0,0,0,4,1,1652
control,0,0,0,4,1,1676
control,0,0,0,4,1,1731
control,0,0,0,4,1,1732
control,0,0,0,4,1,1930
control,0,0,0,4,1,1994
control,0,0,0,4,1,2316
control,0,0,0,4,1,2335
control,0,0,0,4,1,2352
control,0,0,0,4,1,2380
control,0,0,0,4,1,2506
control,0,0,0,4,1,2564
control,0,0,0,4,1,2623
control,0,0,0,4,1,2652
control,0,0,0,4,1,2836
control,0,0,0,4,1,2870
control,0,0,0,4,1,2873
control,0,0,0,4,1,2959
control,0,0,0,4,1,3101
control,0,0,0,4,1,3149
control,0,0,0,4,1,3238
control,0,0,0,4,1,3943
control,0,0,0,4,1,3981
control,0,0,0,4,1,4455
control,0,0,0,4,1,4480
control,0,0,0,4,1,4547
control,0,0,0,4,1,5231
control,0,0,0,4,1,5353
control,0,0,0,4,1,5412
control,0,0,0,4,1,5883
control,0,0,0,4,1,7439
control,0,0,0,4,1,9232
control,0,0,0,4,1,11409
control,0,0,0,4,1,13492
control,0,0,0,4,1,21245
treatment,0,0,0,1,0,0
treatment,0,0,0,1,0,0
treatment,0,0,0,1,0,0
treatment,0,0,0,1,0,0
treatment,0,0,0,1,0,0
treatment,0,0,0,1,0,0
treatment,0,0,0,1,0,0
treatment,0,0,0,1,0,0
treatment,0,0,0,1,0,0
treatment,0,0,0,1,0,0
treatment,0,0,0,1,0,0
treatment,0,0,0,1,0,0
treatment,0,0,0,1,0,0
treatment,0,0,0,1,0,0
treatment,0,0,0,1,0,0
treatment,0,0,0,1,0,0
treatment,0,0,0,1,0,0
treatment,0,0,0,1,0,0
treatment,0,0,0,1,0,0
treatment,0,0,0,1,0,0
treatment,0,0,0,1,0,0
treatment,0,0,0,1,0,0
treatment,0,0,0,1,0,0
treatment,0,0,0,1,0,0
treatment,0,0,0,1,0,0
treatment,0,0,0,1,0,0
treatment,0,0,0,1,0,0
treatment,0,0,0,1,0,0
treatment,0,0,0,1,0,0
treatment,0,0,0,1,0,0
treatment,0,0,0,1,0,0
treatment,0,0,0,1,1,1093
treatment,0,0,0,1,1,4143
treatment,0,0,0,2,0,0
treatment,0,0,0,2,0,0
treatment,0,0,0,2,0,0
treatment,0,0,0,2,0,0
treatment,0,0,0,2,0,0
treatment,0,0,0,2,0,0
treatment,0,0,0,2,0,0
treatment,0,0,0,2,0,0
treatment,0,0,0,2,0,0
treatment,0,0,0,2,0,0
treatment,0,0,0,2,0,0
treatment,0,0,0,2,0,0
treatment,0,0,0,2,0,0
treatment,0,0,0,2,0,0
treatment,0,0,0,2,0,0
treatment,0,0,0,2,0,0
treatment,0,0,0,2,0,0
treatment,0,0,0,2,0,0
treatment,0,0,0,2,0,0
treatment,0,0,0,2,0,0
treatment,0,0,0,2,0,0
treatment,0,0,0,2,0,0
treatment,0,0,0,2,0,0
treatment,0,0,0,2,0,0
treatment,0,0,0,2,0,0
treatment,0,0,0,2,0,0
treatment,0,0,0,2,0,0
treatment,0,0,0,2,0,0
treatment,0,0,0,2,0,0
treatment,0,0,0,2,0,0
treatment,0,0,0,2,0,0
treatment,0,0,0,2,0,0
treatment,0,0,0,2,0,0
treatment,0,0,0,2,0,0
treatment,0,0,0,2,0,0
treatment,0,0,0,2,0,0
treatment,0,0,0,2,1,26190
treatment,0,0,0,3,0,0
treatment,0,0,0,3,0,0
treatment,0,0,0,3,0,0
treatment,0,0,0,3,0,0
treatment,0,0,0,3,0,0
treatment,0,0,0,3,0,0
treatment,0,0,0,3,0,0
treatment,0,0,0,3,0,0
treatment,0,0,0,3,0,0
treatment,0,0,0,3,0,0
treatment,0,0,0,3,0,0
treatment,0,0,0,3,0,0
treatment,0,0,0,3,0,0
treatment,0,0,0,3,0,0
treatment,0,0,0,3,0,0
treatment,0,0,0,3,0,0
treatment,0,0,0,3,0,0
treatment,0,0,0,3,0,0
treatment,0,0,0,3,0,0
treatment,0,0,0,3,0,0
treatment,0,0,0,3,0,0
treatment,0,0,0,3,0,0
treatment,0,0,0,3,0,0
treatment,0,0,0,3,0,0
treatment,0,0,0,3,0,0
treatment,0,0,0,3,0,0
treatment,0,0,0,3,0,0
treatment,0,0,0,3,0,0
treatment,0,0,0,3,0,0
treatment,0,0,0,3,0,0
treatment,0,0,0,3,0,0
treatment,0,0,0,3,0,0
treatment,0,0,0,3,1,1709
treatment,0,0,0,4,0,0
treatment,0,0,0,4,0,0
treatment,0,0,0,4,0,0
treatment,0,0,0,4,0,0
treatment,0,0,0,4,0,0
treatment,0,0,0,4,0,0
treatment,0,0,0,4,0,0
treatment,0,0,0,4,0,0
treatment,0,0,0,4,0,0
treatment,0,0,0,4,0,0
treatment,0,0,0,4,0,0
treatment,0,0,0,4,0,0
treatment,0,0,0,4,0,0
treatment,0,0,0,4,0,0
treatment,0,0,0,4,0,0
treatment,0,0,0,4,0,0
treatment,0,0,0,4,0,0
treatment,0,0,0,4,0,0
treatment,0,0,0,4,0,0
treatment,0,0,0,4,0,0
treatment,0,0,0,4,0,0
treatment,0,0,0,4,0,0
treatment,0,0,0,4,0,0
treatment,0,0,0,4,0,0
treatment,0,0,0,4,0,0
treatment,0,0,0,4,0,0
treatment,0,0,0,4,0,0
treatment,0,0,0,4,0,0
treatment,0,0,0,4,0,0
treatment,0,0,0,4,0,0
treatment,0,0,0,4,0,0
treatment,0,0,0,4,0,0
treatment,0,0,0,4,0,0
treatment,0,0,0,4,0,0
treatment,0,0,0,4,0,0
treatment,0,0,0,4,0,0
treatment,0,0,0,4,0,0
treatment,0,0,0,4,0,0
treatment,0,0,0,4,0,0
treatment,0,0,0,4,0,0
treatment,0,0,0,4,0,0
treatment,0,0,0,4,0,0
treatment,0,0,0,4,0,0
treatment,0,0,0,4,0,0
treatment,0,0,0,4,1,1706
treatment,0,0,0,4,1,4908
treatment,0,0,0,4,1,18867
