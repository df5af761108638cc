group,visits_before,purchases_before,spend_cents_before,visits,purchases,spend_cents
treatment,12,1,1846,13,13,24631
treatment,13,6,20081,12,9,29127
treatment,12,4,12337,10,9,28138
treatment,12,1,1753,10,8,13255
treatment,13,3,8451,8,7,18355
treatment,13,5,9252,12,9,16482
treatment,13,5,16623,13,11,38973
treatment,7,2,6530,13,12,39958
treatment,10,5,17733,9,7,25827
treatment,7,2,6329,10,8,26980
control,17,4,9829,13,8,22646
treatment,7,3,6416,8,7,14802
treatment,11,6,21206,11,10,29660
treatment,10,2,6707,9,8,22377
control,9,3,5776,6,3,6107
treatment,6,2,3937,9,8,13791
control,8,4,11573,8,3,8238
control,9,3,5780,6,1,1635
treatment,13,5,8839,13,9,15250
treatment,11,6,9754,13,10,13642
treatment,8,2,3711,10,8,17465
control,11,3,5806,11,6,11862
control,8,4,8619,10,3,5837
treatment,12,3,6353,11,8,17251
treatment,9,2,4458,7,5,10871
treatment,13,6,9929,13,10,17097
treatment,14,5,12089,12,9,20554
treatment,13,7,17713,15,12,31010
control,14,4,12442,13,6,16703
treatment,10,4,7045,11,8,14149
control,13,4,12710,14,6,20566
treatment,11,5,10004,5,4,7836
treatment,12,5,15894,14,13,39469
control,10,3,6069,9,5,11303
treatment,6,1,2317,5,4,9384
control,16,7,10053,15,4,6046
treatment,9,3,7606,8,8,20336
treatment,12,6,15339,13,10,26480
treatment,8,4,7303,9,7,12251
treatment,13,5,17161,11,8,27820
treatment,12,5,13642,10,10,29063
treatment,6,4,13405,8,7,22670
treatment,10,4,5573,9,8,11492
treatment,10,5,9824,8,8,15274
treatment,13,4,11522,14,12,28990
treatment,16,5,16520,20,16,55746
control,14,2,5545,14,6,18518
treatment,8,4,9489,7,6,13323
control,13,5,11762,13,8,20235
control,7,4,11133,6,2,6591
treatment,9,4,13284,10,8,24103
treatment,15,6,16878,12,10,28527
treatment,9,4,7425,10,8,16004
control,9,2,6313,11,4,12609
treatment,11,7,19022,9,7,18766
treatment,15,7,15532,17,12,22272
treatment,10,4,11038,11,5,15390
treatment,13,3,7198,10,5,11556
control,10,2,6128,14,6,18266
treatment,11,5,10157,13,11,20464
control,9,5,8284,6,3,4857
treatment,11,7,23338,11,9,31679
treatment,11,5,9880,8,5,8620
treatment,9,4,12784,9,9,29848
