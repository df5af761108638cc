group,visits_before,purchases_before,spend_cents_before,visits,purchases,spend_cents
control,16,7,24554,14,6,19160
treatment,16,7,13547,13,9,15073
control,17,7,24263,15,8,26254
control,11,7,21237,12,7,22087
treatment,4,1,1975,7,6,12420
treatment,3,1,2500,8,6,14977
treatment,5,3,11064,6,5,15128
control,9,3,4470,11,3,4948
control,15,9,32948,11,7,21643
control,8,4,9405,9,4,8824
treatment,13,4,10996,14,9,24386
control,15,4,8623,12,3,5882
treatment,15,6,13019,13,7,16465
treatment,6,4,10531,7,2,4772
control,12,8,23613,16,7,24190
treatment,14,5,14416,14,10,32601
control,11,5,15138,13,5,16134
control,11,3,6620,11,5,12333
treatment,10,1,2709,13,7,21628
treatment,8,4,7798,10,7,15923
treatment,10,6,9897,8,6,9292
control,13,3,4948,15,6,10671
control,16,6,20438,18,7,21939
treatment,8,3,9744,8,5,16660
control,8,4,7807,8,3,5332
control,7,4,10292,10,2,5444
control,7,4,12684,6,3,9998
control,11,3,6727,12,2,5041
control,11,4,7099,13,3,5380
treatment,13,7,15146,13,11,26292
control,11,8,20114,11,5,12707
treatment,8,3,8943,12,11,36095
treatment,16,6,13284,15,11,23615
treatment,6,3,10624,8,8,25270
treatment,13,8,21883,13,11,28778
control,5,1,3297,10,2,6533
control,8,2,3326,7,2,2913
control,13,6,18283,14,2,5627
treatment,12,5,18572,13,10,33741
control,16,8,26562,17,8,25016
control,13,3,8468,16,6,16527
treatment,10,5,14163,12,8,21653
control,11,4,11541,12,3,9308
treatment,15,9,28266,14,12,36617
control,9,4,15118,9,6,22445
control,6,2,5542,8,5,13141
treatment,7,3,4728,6,5,7842
control,6,2,3566,7,3,4834
treatment,9,2,3609,11,7,12571
treatment,16,4,10103,16,15,36550
treatment,3,2,6180,7,7,19158
treatment,10,5,12513,7,2,5366
control,14,7,10716,12,4,6311
control,12,6,17354,10,4,10882
treatment,7,2,3559,7,4,7896
treatment,15,5,16544,17,14,42870
treatment,12,3,5524,11,7,14143
control,12,5,16031,8,3,9099
treatment,13,7,23475,10,7,23223
control,9,4,8970,11,3,7534
control,6,1,2261,6,2,4428
treatment,8,4,9622,9,9,20351
treatment,16,7,17934,14,12,32397
control,10,6,15217,12,6,15585
control,7,1,2246,10,2,4597
control,9,5,13000,14,7,16465
treatment,12,6,11327,14,13,24740
treatment,11,6,11859,13,11,19346
control,11,4,9393,11,3,7166
