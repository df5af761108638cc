group,visits_before,purchases_before,spend_cents_before,visits,purchases,spend_cents
treatment,8,5,13098,6,2,4761
control,12,6,14865,9,4,10799
control,13,3,6993,11,4,11550
control,12,7,21534,13,5,16284
treatment,11,3,9191,8,4,13766
control,14,3,5415,12,5,9953
control,10,7,18518,3,0,0
control,17,8,14177,13,6,10600
control,12,5,11105,11,5,10095
treatment,13,4,12692,11,2,7697
treatment,8,3,7568,7,3,6936
treatment,8,4,10640,5,3,8448
control,10,6,17846,10,4,10893
control,8,4,9568,10,5,12435
control,16,8,19144,15,4,9785
treatment,5,3,6027,7,5,13845
treatment,6,3,9867,5,4,14653
control,17,10,27240,15,6,15159
treatment,8,3,5927,7,5,9535
control,14,4,9429,15,8,18171
treatment,15,6,12134,14,7,13555
control,12,4,5600,10,6,8010
treatment,8,4,8533,8,7,12970
treatment,12,7,17462,9,3,7434
treatment,17,6,20573,13,5,16882
treatment,8,5,10787,10,3,6004
treatment,10,4,15284,8,3,7303
treatment,12,3,8675,12,6,18342
treatment,16,4,9361,15,9,22902
control,6,1,1376,3,1,1554
control,15,5,13028,14,2,5107
treatment,12,4,14025,11,5,17365
treatment,7,2,6783,6,3,8873
control,15,6,9226,12,3,3961
treatment,10,4,11971,12,5,12880
treatment,5,1,3324,4,2,7049
control,12,5,16125,12,6,19299
control,13,6,12290,12,5,9575
control,9,4,7802,6,2,3594
control,9,4,9353,12,6,12419
treatment,16,7,23014,15,6,20663
treatment,18,7,21210,16,5,14786
control,9,3,7720,6,1,3005
control,19,5,14058,16,7,20630
control,11,6,8552,6,2,2872
control,9,3,5583,8,4,8179
control,10,4,7542,9,3,6269
treatment,4,2,5626,6,2,4592
treatment,11,5,10840,9,4,9822
control,6,3,10228,4,4,11266
treatment,10,6,12891,6,2,4633
treatment,15,6,12717,17,8,17782
treatment,9,4,12985,6,6,17408
control,13,6,9815,9,3,6210
treatment,13,9,23199,11,5,13391
control,9,4,12183,10,2,5050
treatment,5,1,1864,5,4,10386
control,9,4,7624,11,1,2386
treatment,9,3,5806,10,4,6677
control,8,5,16602,8,1,3594
