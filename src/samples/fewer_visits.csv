group,visits_before,purchases_before,spend_cents_before,visits,purchases,spend_cents
control,10,3,5207,9,3,5849
control,15,4,8968,12,1,1950
control,13,4,11258,9,5,16025
control,8,5,14144,9,5,15090
treatment,11,7,23751,7,5,16720
control,7,4,13116,7,2,5927
treatment,8,4,6155,6,0,0
control,10,3,9900,13,7,23140
treatment,14,5,16467,8,3,9713
treatment,7,2,3200,6,3,5067
treatment,6,0,0,5,4,8353
treatment,9,4,13951,5,4,13197
control,9,4,8752,10,2,3991
treatment,16,5,16574,11,4,13974
treatment,7,2,3946,5,2,4060
control,10,5,10546,14,9,17767
treatment,13,8,15350,8,4,7952
treatment,15,3,4750,8,3,4270
treatment,9,2,4126,5,4,8090
control,13,4,13455,14,6,21090
control,15,10,23899,15,5,12285
treatment,7,2,4965,5,2,5003
treatment,14,9,15435,8,2,3769
control,10,5,15629,11,3,9355
control,17,7,16226,14,6,12501
treatment,14,6,17780,8,3,8885
treatment,9,3,9580,4,2,5874
treatment,10,6,13981,6,1,2427
control,15,10,18645,15,3,6078
control,12,4,12069,11,6,18671
treatment,6,4,9128,4,2,4642
control,12,5,8159,10,3,4269
treatment,15,5,8548,9,4,7627
control,7,2,4930,4,1,2637
treatment,8,3,9910,7,3,9147
treatment,11,5,18048,6,2,6905
control,13,3,9769,12,8,22777
control,8,4,8660,11,6,13494
treatment,13,6,20905,9,4,13519
control,8,4,12095,4,4,11145
treatment,12,7,23182,8,4,12482
treatment,15,1,3393,8,3,9259
treatment,14,4,9028,8,6,13736
control,16,6,8859,16,6,8552
treatment,15,7,12549,10,5,8994
control,15,3,5536,15,7,13677
treatment,15,5,11719,10,2,5220
control,13,3,9706,13,3,10382
control,11,7,10038,14,6,8629
control,6,1,2584,9,4,11399
control,11,2,4151,10,4,8208
treatment,11,3,7677,4,2,4634
control,13,8,24483,14,5,13524
control,12,6,10385,12,7,11426
treatment,14,7,21806,9,3,10250
control,11,4,7207,8,6,12323
control,6,0,0,5,4,12600
treatment,7,2,4293,5,2,4704
control,13,4,10063,12,8,19166
treatment,13,5,13854,10,6,16604
