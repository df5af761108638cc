42 control,0,0,0,1,0,0
1 control,0,0,0,1,1,6671
1 control,0,0,0,1,1,9801
1 control,0,0,0,1,1,13565
34 control,0,0,0,2,0,0
1 control,0,0,0,2,1,3593
1 control,0,0,0,2,1,10394
1 control,0,0,0,2,1,12351
27 control,0,0,0,3,0,0
1 control,0,0,0,3,1,889
1 control,0,0,0,3,1,3124
1 control,0,0,0,3,1,3998
1 control,0,0,0,3,1,10203
35 control,0,0,0,4,0,0
1 control,0,0,0,4,1,1361
1 control,0,0,0,4,1,2253
92 treatment,0,0,0,1,0,0
1 treatment,0,0,0,1,1,296
1 treatment,0,0,0,1,1,372
1 treatment,0,0,0,1,1,529
1 treatment,0,0,0,1,1,562
1 treatment,0,0,0,1,1,683
1 treatment,0,0,0,1,1,690
1 treatment,0,0,0,1,1,780
1 treatment,0,0,0,1,1,1076
1 treatment,0,0,0,1,1,1092
1 treatment,0,0,0,1,1,1108
1 treatment,0,0,0,1,1,1216
1 treatment,0,0,0,1,1,1227
1 treatment,0,0,0,1,1,1271
1 treatment,0,0,0,1,1,1326
1 treatment,0,0,0,1,1,1351
1 treatment,0,0,0,1,1,1367
1 treatment,0,0,0,1,1,1391
1 treatment,0,0,0,1,1,1429
1 treatment,0,0,0,1,1,1443
1 treatment,0,0,0,1,1,1580
1 treatment,0,0,0,1,1,1586
1 treatment,0,0,0,1,1,1681
1 treatment,0,0,0,1,1,1799
1 treatment,0,0,0,1,1,1801
1 treatment,0,0,0,1,1,1901
1 treatment,0,0,0,1,1,1948
1 treatment,0,0,0,1,1,2097
1 treatment,0,0,0,1,1,2188
1 treatment,0,0,0,1,1,2790
1 treatment,0,0,0,1,1,2949
1 treatment,0,0,0,1,1,3330
1 treatment,0,0,0,1,1,3349
1 treatment,0,0,0,1,1,3372
1 treatment,0,0,0,1,1,4306
1 treatment,0,0,0,1,1,4562
1 treatment,0,0,0,1,1,5843
1 treatment,0,0,0,1,1,6012
1 treatment,0,0,0,1,1,6248
1 treatment,0,0,0,1,1,6604
1 treatment,0,0,0,1,1,7264
1 treatment,0,0,0,1,1,7311
1 treatment,0,0,0,1,1,20658
1 treatment,0,0,0,1,1,28762
94 treatment,0,0,0,2,0,0
1 treatment,0,0,0,2,1,153
1 treatment,0,0,0,2,1,338
1 treatment,0,0,0,2,1,492
1 treatment,0,0,0,2,1,494
1 treatment,0,0,0,2,1,652
1 treatment,0,0,0,2,1,728
1 treatment,0,0,0,2,1,828
1 treatment,0,0,0,2,1,891
1 treatment,0,0,0,2,1,963
1 treatment,0,0,0,2,1,975
1 treatment,0,0,0,2,1,978
1 treatment,0,0,0,2,1,1129
1 treatment,0,0,0,2,1,1154
1 treatment,0,0,0,2,1,1214
1 treatment,0,0,0,2,1,1272
1 treatment,0,0,0,2,1,1331
1 treatment,0,0,0,2,1,1357
1 treatment,0,0,0,2,1,1482
1 treatment,0,0,0,2,1,1567
1 treatment,0,0,0,2,1,1706
1 treatment,0,0,0,2,1,1767
1 treatment,0,0,0,2,1,1785
1 treatment,0,0,0,2,1,1831
1 treatment,0,0,0,2,1,1958
1 treatment,0,0,0,2,1,1967
1 treatment,0,0,0,2,1,1980
1 treatment,0,0,0,2,1,2133
1 treatment,0,0,0,2,1,2203
1 treatment,0,0,0,2,1,2396
1 treatment,0,0,0,2,1,2516
1 treatment,0,0,0,2,1,2697
1 treatment,0,0,0,2,1,2758
1 treatment,0,0,0,2,1,2851
1 treatment,0,0,0,2,1,3000
1 treatment,0,0,0,2,1,3052
1 treatment,0,0,0,2,1,3325
1 treatment,0,0,0,2,1,3548
1 treatment,0,0,0,2,1,3753
1 treatment,0,0,0,2,1,3992
1 treatment,0,0,0,2,1,4201
1 treatment,0,0,0,2,1,4609
1 treatment,0,0,0,2,1,4724
1 treatment,0,0,0,2,1,4859
1 treatment,0,0,0,2,1,5190
1 treatment,0,0,0,2,1,7163
1 treatment,0,0,0,2,1,7528
1 treatment,0,0,0,2,1,7750
1 treatment,0,0,0,2,1,7810
1 treatment,0,0,0,2,1,15540
1 treatment,0,0,0,2,1,16343
109 treatment,0,0,0,3,0,0
1 treatment,0,0,0,3,1,176
1 treatment,0,0,0,3,1,433
1 treatment,0,0,0,3,1,441
1 treatment,0,0,0,3,1,457
1 treatment,0,0,0,3,1,507
1 treatment,0,0,0,3,1,521
1 treatment,0,0,0,3,1,621
1 treatment,0,0,0,3,1,677
1 treatment,0,0,0,3,1,718
1 treatment,0,0,0,3,1,771
1 treatment,0,0,0,3,1,835
1 treatment,0,0,0,3,1,854
1 treatment,0,0,0,3,1,911
1 treatment,0,0,0,3,1,944
1 treatment,0,0,0,3,1,1084
1 treatment,0,0,0,3,1,1086
1 treatment,0,0,0,3,1,1195
1 treatment,0,0,0,3,1,1228
1 treatment,0,0,0,3,1,1247
1 treatment,0,0,0,3,1,1258
1 treatment,0,0,0,3,1,1344
1 treatment,0,0,0,3,1,1512
1 treatment,0,0,0,3,1,1582
1 treatment,0,0,0,3,1,1599
1 treatment,0,0,0,3,1,1636
1 treatment,0,0,0,3,1,1642
1 treatment,0,0,0,3,1,1671
1 treatment,0,0,0,3,1,1690
1 treatment,0,0,0,3,1,1692
1 treatment,0,0,0,3,1,1712
1 treatment,0,0,0,3,1,1757
1 treatment,0,0,0,3,1,1782
1 treatment,0,0,0,3,1,1847
1 treatment,0,0,0,3,1,1972
1 treatment,0,0,0,3,1,2015
1 treatment,0,0,0,3,1,2266
1 treatment,0,0,0,3,1,2329
1 treatment,0,0,0,3,1,2491
1 treatment,0,0,0,3,1,2539
1 treatment,0,0,0,3,1,2611
1 treatment,0,0,0,3,1,2699
1 treatment,0,0,0,3,1,2770
1 treatment,0,0,0,3,1,2828
1 treatment,0,0,0,3,1,2854
1 treatment,0,0,0,3,1,2861
1 treatment,0,0,0,3,1,2992
1 treatment,0,0,0,3,1,3237
1 treatment,0,0,0,3,1,3446
1 treatment,0,0,0,3,1,4224
1 treatment,0,0,0,3,1,4751
1 treatment,0,0,0,3,1,4915
1 treatment,0,0,0,3,1,5813
1 treatment,0,0,0,3,1,6197
1 treatment,0,0,0,3,1,6379
1 treatment,0,0,0,3,1,6735
1 treatment,0,0,0,3,1,7532
1 treatment,0,0,0,3,1,14556
1 treatment,0,0,0,3,1,24618
1 treatment,0,0,0,3,1,27702
1 treatment,0,0,0,3,1,29668
105 treatment,0,0,0,4,0,0
1 treatment,0,0,0,4,1,296
1 treatment,0,0,0,4,1,306
1 treatment,0,0,0,4,1,350
2 treatment,0,0,0,4,1,397
1 treatment,0,0,0,4,1,500
1 treatment,0,0,0,4,1,581
1 treatment,0,0,0,4,1,693
1 treatment,0,0,0,4,1,712
1 treatment,0,0,0,4,1,838
1 treatment,0,0,0,4,1,916
1 treatment,0,0,0,4,1,1053
1 treatment,0,0,0,4,1,1161
1 treatment,0,0,0,4,1,1180
1 treatment,0,0,0,4,1,1191
1 treatment,0,0,0,4,1,1252
1 treatment,0,0,0,4,1,1572
1 treatment,0,0,0,4,1,1623
1 treatment,0,0,0,4,1,1687
1 treatment,0,0,0,4,1,1748
1 treatment,0,0,0,4,1,1765
1 treatment,0,0,0,4,1,1925
1 treatment,0,0,0,4,1,1985
1 treatment,0,0,0,4,1,2177
1 treatment,0,0,0,4,1,2266
1 treatment,0,0,0,4,1,2300
1 treatment,0,0,0,4,1,2601
1 treatment,0,0,0,4,1,2622
1 treatment,0,0,0,4,1,2648
1 treatment,0,0,0,4,1,2663
1 treatment,0,0,0,4,1,3000
1 treatment,0,0,0,4,1,3226
1 treatment,0,0,0,4,1,3262
1 treatment,0,0,0,4,1,3502
1 treatment,0,0,0,4,1,3698
1 treatment,0,0,0,4,1,3865
1 treatment,0,0,0,4,1,3894
1 treatment,0,0,0,4,1,3994
1 treatment,0,0,0,4,1,5559
1 treatment,0,0,0,4,1,6273
1 treatment,0,0,0,4,1,6785
1 treatment,0,0,0,4,1,7450
1 treatment,0,0,0,4,1,7765
1 treatment,0,0,0,4,1,10019
1 treatment,0,0,0,4,1,12386
1 treatment,0,0,0,4,1,17434
1 treatment,0,0,0,4,1,42760
