group,visits_before,purchases_before,spend_cents_before,visits,purchases,spend_cents
control,13,5,15963,10,2,5753
treatment,10,4,11813,12,5,14914
treatment,4,0,0,5,1,3954
control,8,3,9663,11,5,15196
treatment,12,3,8959,10,3,7815
control,8,5,6542,8,1,1859
control,16,10,19623,16,7,12357
treatment,6,2,3948,8,7,12947
treatment,9,3,4872,9,4,9802
treatment,17,8,17197,15,8,20169
control,10,4,13183,14,4,14099
treatment,11,5,16781,9,4,12800
control,16,3,9450,13,5,14887
control,6,1,1294,4,2,3186
control,11,4,13631,4,1,3172
control,10,5,12501,7,2,5344
treatment,10,6,19532,8,5,16792
treatment,12,1,3608,11,5,18216
control,12,6,13458,13,3,6276
treatment,14,6,8792,16,10,16034
treatment,14,4,5291,12,9,13503
treatment,9,2,5431,7,4,11883
treatment,13,8,17941,17,11,27932
treatment,13,5,9100,12,6,9282
control,5,2,3428,7,4,5997
treatment,10,6,20461,11,7,23367
control,15,5,15349,12,5,16200
treatment,13,5,9147,11,7,12705
control,8,2,3491,7,3,4719
control,9,5,16064,9,2,6726
control,8,4,11640,8,6,18458
treatment,6,2,5759,9,8,28619
treatment,12,3,6958,13,9,18216
control,10,5,14893,7,2,4750
control,14,11,26333,12,7,18967
treatment,13,7,19239,12,8,21449
treatment,12,4,7673,9,6,12650
control,8,3,7583,8,3,7615
control,18,11,29821,14,6,16543
treatment,9,4,11511,9,6,17689
treatment,7,2,4326,8,4,9539
control,8,1,4265,10,2,5773
treatment,7,5,7502,7,5,7158
treatment,13,4,7845,14,7,12882
control,11,2,5972,9,4,11825
treatment,17,6,17280,17,11,28905
control,14,5,17882,17,6,20525
treatment,5,4,6277,7,4,7055
control,8,4,8147,9,2,4834
control,11,4,10528,12,4,12733
control,5,0,0,7,2,5195
treatment,8,2,3510,4,2,2624
control,17,7,14800,14,5,11507
control,5,3,5378,8,3,4615
control,12,4,10268,15,8,18276
control,9,3,5885,10,3,5595
treatment,14,2,5293,14,7,19747
control,10,2,5059,8,3,9330
treatment,13,3,8295,14,10,27038
treatment,7,3,6917,7,4,10409
