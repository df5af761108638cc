group,visits_before,purchases_before,spend_cents_before,visits,purchases,spend_cents
control,0,0,0,2,0,0
control,0,0,0,5,0,0
control,0,0,0,1,0,0
control,0,0,0,3,0,0
control,0,0,0,1,0,0
control,0,0,0,4,0,0
control,0,0,0,4,0,0
control,0,0,0,4,0,0
control,0,0,0,4,0,0
control,0,0,0,2,0,0
control,0,0,0,1,0,0
control,0,0,0,4,0,0
control,0,0,0,1,0,0
control,0,0,0,4,0,0
control,0,0,0,4,0,0
control,0,0,0,5,0,0
control,0,0,0,1,0,0
control,0,0,0,4,0,0
control,0,0,0,3,0,0
control,0,0,0,2,0,0
control,0,0,0,5,0,0
control,0,0,0,1,0,0
control,0,0,0,3,0,0
control,0,0,0,1,0,0
control,0,0,0,1,0,0
control,0,0,0,1,0,0
control,0,0,0,5,0,0
control,0,0,0,1,0,0
control,0,0,0,4,0,0
control,0,0,0,2,0,0
control,0,0,0,4,0,0
control,0,0,0,1,0,0
control,0,0,0,5,0,0
control,0,0,0,2,0,0
control,0,0,0,4,0,0
control,0,0,0,4,0,0
control,0,0,0,5,0,0
control,0,0,0,2,0,0
control,0,0,0,3,0,0
control,0,0,0,2,0,0
treatment,0,0,0,4,0,0
treatment,0,0,0,4,0,0
treatment,0,0,0,1,0,0
treatment,0,0,0,3,0,0
treatment,0,0,0,5,0,0
treatment,0,0,0,2,0,0
treatment,0,0,0,4,1,3569
treatment,0,0,0,1,1,3467
treatment,0,0,0,4,1,3197
treatment,0,0,0,3,0,0
treatment,0,0,0,3,0,0
treatment,0,0,0,5,1,1942
treatment,0,0,0,5,0,0
treatment,0,0,0,1,1,3422
treatment,0,0,0,5,1,3929
treatment,0,0,0,2,0,0
treatment,0,0,0,1,0,0
treatment,0,0,0,5,0,0
treatment,0,0,0,3,1,3866
treatment,0,0,0,3,1,4200
treatment,0,0,0,1,0,0
treatment,0,0,0,5,0,0
treatment,0,0,0,5,0,0
treatment,0,0,0,1,1,3470
treatment,0,0,0,5,0,0
treatment,0,0,0,5,1,3193
treatment,0,0,0,3,1,3197
treatment,0,0,0,5,1,3712
treatment,0,0,0,5,0,0
treatment,0,0,0,1,1,2440
treatment,0,0,0,5,0,0
treatment,0,0,0,1,1,3757
treatment,0,0,0,3,0,0
treatment,0,0,0,1,0,0
treatment,0,0,0,4,0,0
treatment,0,0,0,3,0,0
treatment,0,0,0,5,1,2256
treatment,0,0,0,1,1,2185
treatment,0,0,0,5,1,2188
treatment,0,0,0,3,0,0
