group,visits_before,purchases_before,spend_cents_before,visits,purchases,spend_cents
control,0,0,0,1,0,0
control,0,0,0,1,0,0
control,0,0,0,1,0,0
control,0,0,0,1,0,0
control,0,0,0,1,0,0
control,0,0,0,1,0,0
control,0,0,0,1,0,0
control,0,0,0,1,0,0
control,0,0,0,1,0,0
control,0,0,0,1,0,0
control,0,0,0,1,0,0
control,0,0,0,1,0,0
control,0,0,0,1,0,0
control,0,0,0,1,0,0
control,0,0,0,1,0,0
control,0,0,0,1,0,0
control,0,0,0,1,0,0
control,0,0,0,1,0,0
control,0,0,0,1,0,0
control,0,0,0,1,0,0
control,0,0,0,1,0,0
control,0,0,0,1,0,0
control,0,0,0,1,0,0
control,0,0,0,1,0,0
control,0,0,0,1,0,0
control,0,0,0,1,0,0
control,0,0,0,1,0,0
control,0,0,0,1,0,0
control,0,0,0,1,0,0
control,0,0,0,1,0,0
control,0,0,0,1,0,0
control,0,0,0,1,0,0
control,0,0,0,1,0,0
control,0,0,0,1,0,0
control,0,0,0,1,0,0
control,0,0,0,1,0,0
control,0,0,0,1,0,0
control,0,0,0,1,0,0
control,0,0,0,1,0,0
control,0,0,0,1,0,0
control,0,0,0,1,0,0
control,0,0,0,1,0,0
control,0,0,0,1,1,6671
control,0,0,0,1,1,9801
control,0,0,0,1,1,13565
control,0,0,0,2,0,0
control,0,0,0,2,0,0
control,0,0,0,2,0,0
control,0,0,0,2,0,0
control,0,0,0,2,0,0
control,0,0,0,2,0,0
control,0,0,0,2,0,0
control,0,0,0,2,0,0
control,0,0,0,2,0,0
control,0,0,0,2,0,0
control,0,0,0,2,0,0
control,0,0,0,2,0,0
control,0,0,0,2,0,0
control,0,0,0,2,0,0
control,0,0,0,2,0,0
control,0,0,0,2,0,0
control,0,0,0,2,0,0
control,0,0,0,2,0,0
control,0,0,0,2,0,0
control,0,0,0,2,0,0
control,0,0,0,2,0,0
control,0,0,0,2,0,0
control,0,0,0,2,0,0
control,0,0,0,2,0,0
control,0,0,0,2,0,0
control,0,0,0,2,0,0
control,0,0,0,2,0,0
control,0,0,0,2,0,0
control,0,0,0,2,0,0
control,0,0,0,2,0,0
control,0,0,0,2,0,0
control,0,0,0,2,0,0
control,0,0,0,2,0,0
control,0,0,0,2,0,0
control,0,0,0,2,1,3593
control,0,0,0,2,1,10394
control,0,0,0,2,1,12351
control,0,0,0,3,0,0
control,0,0,0,3,0,0
control,0,0,0,3,0,0
control,0,0,0,3,0,0
control,0,0,0,3,0,0
control,0,0,0,3,0,0
control,0,0,0,3,0,0
control,0,0,0,3,0,0
control,0,0,0,3,0,0
control,0,0,0,3,0,0
control,0,0,0,3,0,0
control,0,0,0,3,0,0
control,0,0,0,3,0,0
control,0,0,0,3,0,0
control,0,0,0,3,0,0
control,0,0,0,3,0,0
control,0,0,0,3,0,0
control,0,0,0,3,0,0
control,0,0,0,3,0,0
control,0,0,0,3,0,0
control,0,0,0,3,0,0
control,0,0,0,3,0,0
control,0,0,0,3,0,0
control,0,0,0,3,0,0
control,0,0,0,3,0,0
control,0,0,0,3,0,0
control,0,0,0,3,0,0
control,0,0,0,3,1,889
control,0,0,0,3,1,3124
control,0,0,0,3,1,3998
control,0,0,0,3,1,10203
control,0,0,0,4,0,0
control,0,0,0,4,0,0
control,0,0,0,4,0,0
control,0,0,0,4,0,0
control,0,0,0,4,0,0
control,0,0,0,4,0,0
control,0,0,0,4,0,0
control,0,0,0,4,0,0
control,0,0,0,4,0,0
control,0,0,0,4,0,0
control,0,0,0,4,0,0
control,0,0,0,4,0,0
control,0,0,0,4,0,0
control,0,0,0,4,0,0
control,0,0,0,4,0,0
control,0,0,0,4,0,0
control,0,0,0,4,0,0
control,0,0,0,4,0,0
control,0,0,0,4,0,0
control,0,0,0,4,0,0
control,0,0,0,4,0,0
control,0,0,0,4,0,0
control,0,0,0,4,0,0
control,0,0,0,4,0,0
control,0,0,0,4,0,0
control,0,0,0,4,0,0
control,0,0,0,4,0,0
control,0,0,0,4,0,0
control,0,0,0,4,0,0
control,0,0,0,4,0,0
control,0,0,0,4,0,0
control,0,0,0,4,0,0
control,0,0,0,4,0,0
control,0,0,0,4,0,0
control,0,0,0,4,0,0
control,0,0,0,4,1,1361
control,0,0,0,4,1,2253
treatment,0,0,0,1,0,0
treatment,0,0,0,1,0,0
treatment,0,0,0,1,0,0
treatment,0,0,0,1,0,0
treatment,0,0,0,1,0,0
treatment,0,0,0,1,0,0
treatment,0,0,0,1,0,0
treatment,0,0,0,1,0,0
treatment,0,0,0,1,0,0
treatment,0,0,0,1,0,0
treatment,0,0,0,1,0,0
treatment,0,0,0,1,0,0
treatment,0,0,0,1,0,0
treatment,0,0,0,1,0,0
treatment,0,0,0,1,0,0
treatment,0,0,0,1,0,0
treatment,0,0,0,1,0,0
treatment,0,0,0,1,0,0
treatment,0,0,0,1,0,0
treatment,0,0,0,1,0,0
treatment,0,0,0,1,0,0
treatment,0,0,0,1,0,0
treatment,0,0,0,1,0,0
treatment,0,0,0,1,0,0
treatment,0,0,0,1,0,0
treatment,0,0,0,1,0,0
treatment,0,0,0,1,0,0
treatment,0,0,0,1,0,0
treatment,0,0,0,1,0,0
treatment,0,0,0,1,0,0
treatment,0,0,0,1,0,0
treatment,0,0,0,1,0,0
treatment,0,0,0,1,0,0
treatment,0,0,0,1,0,0
treatment,0,0,0,1,0,0
treatment,0,0,0,1,0,0
treatment,0,0,0,1,0,0
treatment,0,0,0,1,0,0
treatment,0,0,0,1,0,0
treatment,0,0,0,1,0,0
treatment,0,0,0,1,0,0
treatment,0,0,0,1,0,0
treatment,0,0,0,1,0,0
treatment,0,0,0,1,0,0
treatment,0,0,0,1,0,0
treatment,0,0,0,1,0,0
treatment,0,0,0,1,0,0
treatment,0,0,0,1,0,0
treatment,0,0,0,1,0,0
treatment,0,0,0,1,0,0
treatment,0,0,0,1,0,0
treatment,0,0,0,1,0,0
treatment,0,0,0,1,0,0
treatment,0,0,0,1,0,0
treatment,0,0,0,1,0,0
treatment,0,0,0,1,0,0
treatment,0,0,0,1,0,0
treatment,0,0,0,1,0,0
treatment,0,0,0,1,0,0
treatment,0,0,0,1,0,0
treatment,0,0,0,1,0,0
treatment,0,0,0,1,0,0
treatment,0,0,0,1,0,0
treatment,0,0,0,1,0,0
treatment,0,0,0,1,0,0
treatment,0,0,0,1,0,0
treatment,0,0,0,1,0,0
treatment,0,0,0,1,0,0
treatment,0,0,0,1,0,0
treatment,0,0,0,1,0,0
treatment,0,0,0,1,0,0
treatment,0,0,0,1,0,0
treatment,0,0,0,1,0,0
treatment,0,0,0,1,0,0
treatment,0,0,0,1,0,0
treatment,0,0,0,1,0,0
treatment,0,0,0,1,0,0
treatment,0,0,0,1,0,0
treatment,0,0,0,1,0,0
treatment,0,0,0,1,0,0
treatment,0,0,0,1,0,0
treatment,0,0,0,1,0,0
treatment,0,0,0,1,0,0
treatment,0,0,0,1,0,0
treatment,0,0,0,1,0,0
treatment,0,0,0,1,0,0
treatment,0,0,0,1,0,0
treatment,0,0,0,1,0,0
treatment,0,0,0,1,0,0
treatment,0,0,0,1,0,0
treatment,0,0,0,1,0,0
treatment,0,0,0,1,0,0
treatment,0,0,0,1,1,296
treatment,0,0,0,1,1,372
treatment,0,0,0,1,1,529
treatment,0,0,0,1,1,562
treatment,0,0,0,1,1,683
treatment,0,0,0,1,1,690
treatment,0,0,0,1,1,780
treatment,0,0,0,1,1,1076
treatment,0,0,0,1,1,1092
treatment,0,0,0,1,1,1108
treatment,0,0,0,1,1,1216
treatment,0,0,0,1,1,1227
treatment,0,0,0,1,1,1271
treatment,0,0,0,1,1,1326
treatment,0,0,0,1,1,1351
treatment,0,0,0,1,1,1367
treatment,0,0,0,1,1,1391
treatment,0,0,0,1,1,1429
treatment,0,0,0,1,1,1443
treatment,0,0,0,1,1,1580
treatment,0,0,0,1,1,1586
treatment,0,0,0,1,1,1681
treatment,0,0,0,1,1,1799
treatment,0,0,0,1,1,1801
treatment,0,0,0,1,1,1901
treatment,0,0,0,1,1,1948
treatment,0,0,0,1,1,2097
treatment,0,0,0,1,1,2188
treatment,0,0,0,1,1,2790
treatment,0,0,0,1,1,2949
treatment,0,0,0,1,1,3330
treatment,0,0,0,1,1,3349
treatment,0,0,0,1,1,3372
treatment,0,0,0,1,1,4306
treatment,0,0,0,1,1,4562
treatment,0,0,0,1,1,5843
treatment,0,0,0,1,1,6012
treatment,0,0,0,1,1,6248
treatment,0,0,0,1,1,6604
treatment,0,0,0,1,1,7264
treatment,0,0,0,1,1,7311
treatment,0,0,0,1,1,20658
treatment,0,0,0,1,1,28762
treatment,0,0,0,2,0,0
treatment,0,0,0,2,0,0
treatment,0,0,0,2,0,0
treatment,0,0,0,2,0,0
treatment,0,0,0,2,0,0
treatment,0,0,0,2,0,0
treatment,0,0,0,2,0,0
treatment,0,0,0,2,0,0
treatment,0,0,0,2,0,0
treatment,0,0,0,2,0,0
treatment,0,0,0,2,0,0
treatment,0,0,0,2,0,0
treatment,0,0,0,2,0,0
treatment,0,0,0,2,0,0
treatment,0,0,0,2,0,0
treatment,0,0,0,2,0,0
treatment,0,0,0,2,0,0
treatment,0,0,0,2,0,0
treatment,0,0,0,2,0,0
treatment,0,0,0,2,0,0
treatment,0,0,0,2,0,0
treatment,0,0,0,2,0,0
treatment,0,0,0,2,0,0
treatment,0,0,0,2,0,0
treatment,0,0,0,2,0,0
treatment,0,0,0,2,0,0
treatment,0,0,0,2,0,0
treatment,0,0,0,2,0,0
treatment,0,0,0,2,0,0
treatment,0,0,0,2,0,0
treatment,0,0,0,2,0,0
treatment,0,0,0,2,0,0
treatment,0,0,0,2,0,0
treatment,0,0,0,2,0,0
treatment,0,0,0,2,0,0
treatment,0,0,0,2,0,0
treatment,0,0,0,2,0,0
treatment,0,0,0,2,0,0
treatment,0,0,0,2,0,0
treatment,0,0,0,2,0,0
treatment,0,0,0,2,0,0
treatment,0,0,0,2,0,0
treatment,0,0,0,2,0,0
treatment,0,0,0,2,0,0
treatment,0,0,0,2,0,0
treatment,0,0,0,2,0,0
treatment,0,0,0,2,0,0
treatment,0,0,0,2,0,0
treatment,0,0,0,2,0,0
treatment,0,0,0,2,0,0
treatment,0,0,0,2,0,0
treatment,0,0,0,2,0,0
treatment,0,0,0,2,0,0
treatment,0,0,0,2,0,0
treatment,0,0,0,2,0,0
treatment,0,0,0,2,0,0
treatment,0,0,0,2,0,0
treatment,0,0,0,2,0,0
treatment,0,0,0,2,0,0
treatment,0,0,0,2,0,0
treatment,0,0,0,2,0,0
treatment,0,0,0,2,0,0
treatment,0,0,0,2,0,0
treatment,0,0,0,2,0,0
treatment,0,0,0,2,0,0
treatment,0,0,0,2,0,0
treatment,0,0,0,2,0,0
treatment,0,0,0,2,0,0
treatment,0,0,0,2,0,0
treatment,0,0,0,2,0,0
treatment,0,0,0,2,0,0
treatment,0,0,0,2,0,0
treatment,0,0,0,2,0,0
treatment,0,0,0,2,0,0
treatment,0,0,0,2,0,0
treatment,0,0,0,2,0,0
treatment,0,0,0,2,0,0
treatment,0,0,0,2,0,0
treatment,0,0,0,2,0,0
treatment,0,0,0,2,0,0
treatment,0,0,0,2,0,0
treatment,0,0,0,2,0,0
treatment,0,0,0,2,0,0
treatment,0,0,0,2,0,0
treatment,0,0,0,2,0,0
treatment,0,0,0,2,0,0
treatment,0,0,0,2,0,0
treatment,0,0,0,2,0,0
treatment,0,0,0,2,0,0
treatment,0,0,0,2,0,0
treatment,0,0,0,2,0,0
treatment,0,0,0,2,0,0
treatment,0,0,0,2,0,0
treatment,0,0,0,2,0,0
treatment,0,0,0,2,1,153
treatment,0,0,0,2,1,338
treatment,0,0,0,2,1,492
treatment,0,0,0,2,1,494
treatment,0,0,0,2,1,652
treatment,0,0,0,2,1,728
treatment,0,0,0,2,1,828
treatment,0,0,0,2,1,891
treatment,0,0,0,2,1,963
treatment,0,0,0,2,1,975
treatment,0,0,0,2,1,978
treatment,0,0,0,2,1,1129
treatment,0,0,0,2,1,1154
treatment,0,0,0,2,1,1214
treatment,0,0,0,2,1,1272
treatment,0,0,0,2,1,1331
treatment,0,0,0,2,1,1357
treatment,0,0,0,2,1,1482
treatment,0,0,0,2,1,1567
treatment,0,0,0,2,1,1706
treatment,0,0,0,2,1,1767
treatment,0,0,0,2,1,1785
treatment,0,0,0,2,1,1831
treatment,0,0,0,2,1,1958
treatment,0,0,0,2,1,1967
treatment,0,0,0,2,1,1980
treatment,0,0,0,2,1,2133
treatment,0,0,0,2,1,2203
treatment,0,0,0,2,1,2396
treatment,0,0,0,2,1,2516
treatment,0,0,0,2,1,2697
treatment,0,0,0,2,1,2758
treatment,0,0,0,2,1,2851
treatment,0,0,0,2,1,3000
treatment,0,0,0,2,1,3052
treatment,0,0,0,2,1,3325
treatment,0,0,0,2,1,3548
treatment,0,0,0,2,1,3753
treatment,0,0,0,2,1,3992
treatment,0,0,0,2,1,4201
treatment,0,0,0,2,1,4609
treatment,0,0,0,2,1,4724
treatment,0,0,0,2,1,4859
treatment,0,0,0,2,1,5190
treatment,0,0,0,2,1,7163
treatment,0,0,0,2,1,7528
treatment,0,0,0,2,1,7750
treatment,0,0,0,2,1,7810
treatment,0,0,0,2,1,15540
treatment,0,0,0,2,1,16343
treatment,0,0,0,3,0,0
treatment,0,0,0,3,0,0
treatment,0,0,0,3,0,0
treatment,0,0,0,3,0,0
treatment,0,0,0,3,0,0
treatment,0,0,0,3,0,0
treatment,0,0,0,3,0,0
treatment,0,0,0,3,0,0
treatment,0,0,0,3,0,0
treatment,0,0,0,3,0,0
treatment,0,0,0,3,0,0
treatment,0,0,0,3,0,0
treatment,0,0,0,3,0,0
treatment,0,0,0,3,0,0
treatment,0,0,0,3,0,0
treatment,0,0,0,3,0,0
treatment,0,0,0,3,0,0
treatment,0,0,0,3,0,0
treatment,0,0,0,3,0,0
treatment,0,0,0,3,0,0
treatment,0,0,0,3,0,0
treatment,0,0,0,3,0,0
treatment,0,0,0,3,0,0
treatment,0,0,0,3,0,0
treatment,0,0,0,3,0,0
treatment,0,0,0,3,0,0
treatment,0,0,0,3,0,0
treatment,0,0,0,3,0,0
treatment,0,0,0,3,0,0
treatment,0,0,0,3,0,0
treatment,0,0,0,3,0,0
treatment,0,0,0,3,0,0
treatment,0,0,0,3,0,0
treatment,0,0,0,3,0,0
treatment,0,0,0,3,0,0
treatment,0,0,0,3,0,0
treatment,0,0,0,3,0,0
treatment,0,0,0,3,0,0
treatment,0,0,0,3,0,0
treatment,0,0,0,3,0,0
treatment,0,0,0,3,0,0
treatment,0,0,0,3,0,0
treatment,0,0,0,3,0,0
treatment,0,0,0,3,0,0
treatment,0,0,0,3,0,0
treatment,0,0,0,3,0,0
treatment,0,0,0,3,0,0
treatment,0,0,0,3,0,0
treatment,0,0,0,3,0,0
treatment,0,0,0,3,0,0
treatment,0,0,0,3,0,0
treatment,0,0,0,3,0,0
treatment,0,0,0,3,0,0
treatment,0,0,0,3,0,0
treatment,0,0,0,3,0,0
treatment,0,0,0,3,0,0
treatment,0,0,0,3,0,0
treatment,0,0,0,3,0,0
treatment,0,0,0,3,0,0
treatment,0,0,0,3,0,0
treatment,0,0,0,3,0,0
treatment,0,0,0,3,0,0
treatment,0,0,0,3,0,0
treatment,0,0,0,3,0,0
treatment,0,0,0,3,0,0
treatment,0,0,0,3,0,0
treatment,0,0,0,3,0,0
treatment,0,0,0,3,0,0
treatment,0,0,0,3,0,0
treatment,0,0,0,3,0,0
treatment,0,0,0,3,0,0
treatment,0,0,0,3,0,0
treatment,0,0,0,3,0,0
treatment,0,0,0,3,0,0
treatment,0,0,0,3,0,0
treatment,0,0,0,3,0,0
treatment,0,0,0,3,0,0
treatment,0,0,0,3,0,0
treatment,0,0,0,3,0,0
treatment,0,0,0,3,0,0
treatment,0,0,0,3,0,0
treatment,0,0,0,3,0,0
treatment,0,0,0,3,0,0
treatment,0,0,0,3,0,0
treatment,0,0,0,3,0,0
treatment,0,0,0,3,0,0
treatment,0,0,0,3,0,0
treatment,0,0,0,3,0,0
treatment,0,0,0,3,0,0
treatment,0,0,0,3,0,0
treatment,0,0,0,3,0,0
treatment,0,0,0,3,0,0
treatment,0,0,0,3,0,0
treatment,0,0,0,3,0,0
treatment,0,0,0,3,0,0
treatment,0,0,0,3,0,0
treatment,0,0,0,3,0,0
treatment,0,0,0,3,0,0
treatment,0,0,0,3,0,0
treatment,0,0,0,3,0,0
treatment,0,0,0,3,0,0
treatment,0,0,0,3,0,0
treatment,0,0,0,3,0,0
treatment,0,0,0,3,0,0
treatment,0,0,0,3,0,0
treatment,0,0,0,3,0,0
treatment,0,0,0,3,0,0
treatment,0,0,0,3,0,0
treatment,0,0,0,3,0,0
treatment,0,0,0,3,1,176
treatment,0,0,0,3,1,433
treatment,0,0,0,3,1,441
treatment,0,0,0,3,1,457
treatment,0,0,0,3,1,507
treatment,0,0,0,3,1,521
treatment,0,0,0,3,1,621
treatment,0,0,0,3,1,677
treatment,0,0,0,3,1,718
treatment,0,0,0,3,1,771
treatment,0,0,0,3,1,835
treatment,0,0,0,3,1,854
treatment,0,0,0,3,1,911
treatment,0,0,0,3,1,944
treatment,0,0,0,3,1,1084
treatment,0,0,0,3,1,1086
treatment,0,0,0,3,1,1195
treatment,0,0,0,3,1,1228
treatment,0,0,0,3,1,1247
treatment,0,0,0,3,1,1258
treatment,0,0,0,3,1,1344
treatment,0,0,0,3,1,1512
treatment,0,0,0,3,1,1582
treatment,0,0,0,3,1,1599
treatment,0,0,0,3,1,1636
treatment,0,0,0,3,1,1642
treatment,0,0,0,3,1,1671
treatment,0,0,0,3,1,1690
treatment,0,0,0,3,1,1692
treatment,0,0,0,3,1,1712
treatment,0,0,0,3,1,1757
treatment,0,0,0,3,1,1782
treatment,0,0,0,3,1,1847
treatment,0,0,0,3,1,1972
treatment,0,0,0,3,1,2015
treatment,0,0,0,3,1,2266
treatment,0,0,0,3,1,2329
treatment,0,0,0,3,1,2491
treatment,0,0,0,3,1,2539
treatment,0,0,0,3,1,2611
treatment,0,0,0,3,1,2699
treatment,0,0,0,3,1,2770
treatment,0,0,0,3,1,2828
treatment,0,0,0,3,1,2854
treatment,0,0,0,3,1,2861
treatment,0,0,0,3,1,2992
treatment,0,0,0,3,1,3237
treatment,0,0,0,3,1,3446
treatment,0,0,0,3,1,4224
treatment,0,0,0,3,1,4751
treatment,0,0,0,3,1,4915
treatment,0,0,0,3,1,5813
treatment,0,0,0,3,1,6197
treatment,0,0,0,3,1,6379
treatment,0,0,0,3,1,6735
treatment,0,0,0,3,1,7532
treatment,0,0,0,3,1,14556
treatment,0,0,0,3,1,24618
treatment,0,0,0,3,1,27702
treatment,0,0,0,3,1,29668
treatment,0,0,0,4,0,0
treatment,0,0,0,4,0,0
treatment,0,0,0,4,0,0
treatment,0,0,0,4,0,0
treatment,0,0,0,4,0,0
treatment,0,0,0,4,0,0
treatment,0,0,0,4,0,0
treatment,0,0,0,4,0,0
treatment,0,0,0,4,0,0
treatment,0,0,0,4,0,0
treatment,0,0,0,4,0,0
treatment,0,0,0,4,0,0
treatment,0,0,0,4,0,0
treatment,0,0,0,4,0,0
treatment,0,0,0,4,0,0
treatment,0,0,0,4,0,0
treatment,0,0,0,4,0,0
treatment,0,0,0,4,0,0
treatment,0,0,0,4,0,0
treatment,0,0,0,4,0,0
treatment,0,0,0,4,0,0
treatment,0,0,0,4,0,0
treatment,0,0,0,4,0,0
treatment,0,0,0,4,0,0
treatment,0,0,0,4,0,0
treatment,0,0,0,4,0,0
treatment,0,0,0,4,0,0
treatment,0,0,0,4,0,0
treatment,0,0,0,4,0,0
treatment,0,0,0,4,0,0
treatment,0,0,0,4,0,0
treatment,0,0,0,4,0,0
treatment,0,0,0,4,0,0
treatment,0,0,0,4,0,0
treatment,0,0,0,4,0,0
treatment,0,0,0,4,0,0
treatment,0,0,0,4,0,0
treatment,0,0,0,4,0,0
treatment,0,0,0,4,0,0
treatment,0,0,0,4,0,0
treatment,0,0,0,4,0,0
treatment,0,0,0,4,0,0
treatment,0,0,0,4,0,0
treatment,0,0,0,4,0,0
treatment,0,0,0,4,0,0
treatment,0,0,0,4,0,0
treatment,0,0,0,4,0,0
treatment,0,0,0,4,0,0
treatment,0,0,0,4,0,0
treatment,0,0,0,4,0,0
treatment,0,0,0,4,0,0
treatment,0,0,0,4,0,0
treatment,0,0,0,4,0,0
treatment,0,0,0,4,0,0
treatment,0,0,0,4,0,0
treatment,0,0,0,4,0,0
treatment,0,0,0,4,0,0
treatment,0,0,0,4,0,0
treatment,0,0,0,4,0,0
treatment,0,0,0,4,0,0
treatment,0,0,0,4,0,0
treatment,0,0,0,4,0,0
treatment,0,0,0,4,0,0
treatment,0,0,0,4,0,0
treatment,0,0,0,4,0,0
treatment,0,0,0,4,0,0
treatment,0,0,0,4,0,0
treatment,0,0,0,4,0,0
treatment,0,0,0,4,0,0
treatment,0,0,0,4,0,0
treatment,0,0,0,4,0,0
treatment,0,0,0,4,0,0
treatment,0,0,0,4,0,0
treatment,0,0,0,4,0,0
treatment,0,0,0,4,0,0
treatment,0,0,0,4,0,0
treatment,0,0,0,4,0,0
treatment,0,0,0,4,0,0
treatment,0,0,0,4,0,0
treatment,0,0,0,4,0,0
treatment,0,0,0,4,0,0
treatment,0,0,0,4,0,0
treatment,0,0,0,4,0,0
treatment,0,0,0,4,0,0
treatment,0,0,0,4,0,0
treatment,0,0,0,4,0,0
treatment,0,0,0,4,0,0
treatment,0,0,0,4,0,0
treatment,0,0,0,4,0,0
treatment,0,0,0,4,0,0
treatment,0,0,0,4,0,0
treatment,0,0,0,4,0,0
treatment,0,0,0,4,0,0
treatment,0,0,0,4,0,0
treatment,0,0,0,4,0,0
treatment,0,0,0,4,0,0
treatment,0,0,0,4,0,0
treatment,0,0,0,4,0,0
treatment,0,0,0,4,0,0
treatment,0,0,0,4,0,0
treatment,0,0,0,4,0,0
treatment,0,0,0,4,0,0
treatment,0,0,0,4,0,0
treatment,0,0,0,4,0,0
treatment,0,0,0,4,0,0
treatment,0,0,0,4,1,296
treatment,0,0,0,4,1,306
treatment,0,0,0,4,1,350
treatment,0,0,0,4,1,397
treatment,0,0,0,4,1,397
treatment,0,0,0,4,1,500
treatment,0,0,0,4,1,581
treatment,0,0,0,4,1,693
treatment,0,0,0,4,1,712
treatment,0,0,0,4,1,838
treatment,0,0,0,4,1,916
treatment,0,0,0,4,1,1053
treatment,0,0,0,4,1,1161
treatment,0,0,0,4,1,1180
treatment,0,0,0,4,1,1191
treatment,0,0,0,4,1,1252
treatment,0,0,0,4,1,1572
treatment,0,0,0,4,1,1623
treatment,0,0,0,4,1,1687
treatment,0,0,0,4,1,1748
treatment,0,0,0,4,1,1765
treatment,0,0,0,4,1,1925
treatment,0,0,0,4,1,1985
treatment,0,0,0,4,1,2177
treatment,0,0,0,4,1,2266
treatment,0,0,0,4,1,2300
treatment,0,0,0,4,1,2601
treatment,0,0,0,4,1,2622
treatment,0,0,0,4,1,2648
treatment,0,0,0,4,1,2663
treatment,0,0,0,4,1,3000
treatment,0,0,0,4,1,3226
treatment,0,0,0,4,1,3262
treatment,0,0,0,4,1,3502
treatment,0,0,0,4,1,3698
treatment,0,0,0,4,1,3865
treatment,0,0,0,4,1,3894
treatment,0,0,0,4,1,3994
treatment,0,0,0,4,1,5559
treatment,0,0,0,4,1,6273
treatment,0,0,0,4,1,6785
treatment,0,0,0,4,1,7450
treatment,0,0,0,4,1,7765
treatment,0,0,0,4,1,10019
treatment,0,0,0,4,1,12386
treatment,0,0,0,4,1,17434
treatment,0,0,0,4,1,42760
