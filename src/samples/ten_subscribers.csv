group,visits_before,purchases_before,spend_cents_before,visits,purchases,spend_cents
control,1,0,0,1,0,0
control,1,0,0,1,0,0
control,1,0,0,1,0,0
control,1,0,0,1,0,0
control,1,0,0,1,0,0
control,1,0,0,1,0,0
control,1,0,0,1,0,0
control,1,0,0,1,0,0
control,1,0,0,1,0,0
control,1,0,0,1,0,0
control,1,0,0,1,0,0
control,1,0,0,1,0,0
control,1,0,0,1,0,0
control,1,0,0,1,0,0
control,1,0,0,1,0,0
control,1,0,0,1,0,0
control,1,0,0,1,0,0
control,1,0,0,1,0,0
control,1,0,0,1,0,0
control,1,0,0,1,0,0
control,1,0,0,1,0,0
control,1,0,0,1,0,0
control,1,0,0,1,0,0
control,1,0,0,1,0,0
control,1,0,0,1,0,0
control,1,0,0,1,0,0
control,1,0,0,1,0,0
control,1,0,0,1,0,0
control,1,0,0,1,0,0
control,1,0,0,2,0,0
control,1,0,0,2,0,0
control,1,0,0,2,0,0
control,1,0,0,2,0,0
control,1,0,0,2,0,0
control,1,0,0,2,0,0
control,1,0,0,2,0,0
control,1,0,0,2,0,0
control,1,0,0,2,0,0
control,2,0,0,1,0,0
control,2,0,0,1,0,0
control,2,0,0,1,0,0
control,2,0,0,1,0,0
control,2,0,0,1,0,0
control,2,0,0,1,0,0
control,2,0,0,2,0,0
control,2,0,0,2,0,0
control,2,0,0,2,0,0
control,2,0,0,2,0,0
control,2,0,0,2,0,0
control,2,0,0,2,0,0
control,2,0,0,2,0,0
control,2,0,0,2,0,0
control,2,0,0,2,0,0
control,2,0,0,2,0,0
control,2,0,0,3,0,0
control,2,0,0,3,0,0
control,2,0,0,3,0,0
control,2,0,0,3,0,0
control,2,0,0,3,0,0
control,2,0,0,3,0,0
control,2,0,0,3,0,0
control,2,0,0,3,0,0
control,2,0,0,3,0,0
control,2,1,999,1,1,999
control,3,0,0,2,0,0
control,3,0,0,2,0,0
control,3,0,0,2,0,0
control,3,0,0,2,0,0
control,3,0,0,2,0,0
control,3,0,0,2,0,0
control,3,0,0,2,0,0
control,3,0,0,2,0,0
control,3,0,0,3,0,0
control,3,0,0,3,0,0
control,3,0,0,3,0,0
control,3,0,0,3,0,0
control,3,0,0,3,0,0
control,3,0,0,3,0,0
control,3,0,0,3,0,0
control,3,0,0,3,0,0
control,3,0,0,3,0,0
control,3,0,0,4,0,0
control,3,0,0,4,0,0
control,3,0,0,4,0,0
control,3,0,0,4,0,0
control,3,0,0,4,0,0
control,3,0,0,4,0,0
control,3,0,0,4,0,0
control,3,0,0,4,0,0
control,3,0,0,4,0,0
control,3,1,999,2,1,999
control,3,1,999,4,1,999
control,3,1,999,4,1,999
control,4,0,0,3,0,0
control,4,0,0,3,0,0
control,4,0,0,3,0,0
control,4,0,0,3,0,0
control,4,0,0,3,0,0
control,4,0,0,3,0,0
control,4,0,0,3,0,0
control,4,0,0,3,0,0
control,4,0,0,3,0,0
control,4,0,0,3,0,0
control,4,0,0,3,0,0
control,4,0,0,4,0,0
control,4,0,0,4,0,0
control,4,0,0,4,0,0
control,4,0,0,4,0,0
control,4,0,0,4,0,0
control,4,0,0,4,0,0
control,4,0,0,4,0,0
control,4,0,0,4,0,0
control,4,0,0,4,0,0
control,4,0,0,5,0,0
control,4,0,0,5,0,0
control,4,0,0,5,0,0
control,4,0,0,5,0,0
control,4,0,0,5,0,0
control,4,0,0,5,0,0
control,4,0,0,5,0,0
control,4,0,0,5,0,0
control,4,0,0,5,0,0
control,4,1,999,4,1,999
control,4,1,999,4,1,999
control,5,0,0,4,0,0
control,5,0,0,4,0,0
control,5,0,0,4,0,0
control,5,0,0,4,0,0
control,5,0,0,4,0,0
control,5,0,0,4,0,0
control,5,0,0,4,0,0
control,5,0,0,4,0,0
control,5,0,0,4,0,0
control,5,0,0,4,0,0
control,5,0,0,5,0,0
control,5,0,0,5,0,0
control,5,0,0,5,0,0
control,5,0,0,5,0,0
control,5,0,0,5,0,0
control,5,0,0,5,0,0
control,5,0,0,5,0,0
control,5,0,0,5,0,0
control,5,0,0,5,0,0
control,5,0,0,5,0,0
control,5,0,0,5,0,0
control,5,0,0,5,0,0
control,5,0,0,6,0,0
control,5,0,0,6,0,0
control,5,0,0,6,0,0
control,5,0,0,6,0,0
control,5,0,0,6,0,0
control,5,0,0,6,0,0
control,5,0,0,6,0,0
control,5,0,0,6,0,0
control,5,0,0,6,0,0
control,5,0,0,6,0,0
control,5,0,0,6,0,0
control,5,1,999,4,1,999
control,5,1,999,4,1,999
control,5,1,999,6,1,999
control,6,0,0,5,0,0
control,6,0,0,5,0,0
control,6,0,0,5,0,0
control,6,0,0,5,0,0
control,6,0,0,5,0,0
control,6,0,0,5,0,0
control,6,0,0,5,0,0
control,6,0,0,5,0,0
control,6,0,0,5,0,0
control,6,0,0,5,0,0
control,6,0,0,5,0,0
control,6,0,0,5,0,0
control,6,0,0,5,0,0
control,6,0,0,5,0,0
control,6,0,0,6,0,0
control,6,0,0,6,0,0
control,6,0,0,6,0,0
control,6,0,0,6,0,0
control,6,0,0,6,0,0
control,6,0,0,6,0,0
control,6,0,0,6,0,0
control,6,0,0,6,0,0
control,6,0,0,6,0,0
control,6,0,0,6,0,0
control,6,0,0,6,0,0
control,6,0,0,6,0,0
control,6,0,0,6,0,0
control,6,0,0,7,0,0
control,6,0,0,7,0,0
control,6,0,0,7,0,0
control,6,0,0,7,0,0
control,6,0,0,7,0,0
control,6,0,0,7,0,0
control,6,0,0,7,0,0
control,6,0,0,7,0,0
control,6,0,0,7,0,0
control,6,0,0,7,0,0
control,6,0,0,7,0,0
control,6,0,0,7,0,0
control,6,1,999,6,1,999
treatment,1,0,0,2,0,0
treatment,1,0,0,2,0,0
treatment,1,0,0,2,0,0
treatment,1,0,0,2,0,0
treatment,1,0,0,2,0,0
treatment,1,0,0,2,0,0
treatment,1,0,0,2,0,0
treatment,1,0,0,2,0,0
treatment,1,0,0,2,0,0
treatment,1,0,0,2,0,0
treatment,1,0,0,2,0,0
treatment,1,0,0,2,0,0
treatment,1,0,0,2,0,0
treatment,1,0,0,2,0,0
treatment,1,0,0,2,0,0
treatment,1,0,0,2,0,0
treatment,1,0,0,2,0,0
treatment,1,0,0,3,0,0
treatment,1,0,0,3,0,0
treatment,1,0,0,3,0,0
treatment,1,0,0,3,0,0
treatment,1,0,0,3,0,0
treatment,1,0,0,3,0,0
treatment,1,0,0,3,0,0
treatment,1,0,0,3,0,0
treatment,1,0,0,3,0,0
treatment,1,0,0,3,0,0
treatment,1,0,0,3,0,0
treatment,2,0,0,2,0,0
treatment,2,0,0,2,0,0
treatment,2,0,0,2,0,0
treatment,2,0,0,2,0,0
treatment,2,0,0,2,0,0
treatment,2,0,0,2,0,0
treatment,2,0,0,2,0,0
treatment,2,0,0,2,0,0
treatment,2,0,0,2,0,0
treatment,2,0,0,2,0,0
treatment,2,0,0,2,0,0
treatment,2,0,0,2,0,0
treatment,2,0,0,2,0,0
treatment,2,0,0,3,0,0
treatment,2,0,0,3,0,0
treatment,2,0,0,3,0,0
treatment,2,0,0,3,0,0
treatment,2,0,0,3,0,0
treatment,2,0,0,3,0,0
treatment,2,0,0,3,0,0
treatment,2,0,0,3,0,0
treatment,2,0,0,3,0,0
treatment,2,0,0,3,0,0
treatment,2,0,0,3,0,0
treatment,2,0,0,3,0,0
treatment,2,0,0,3,0,0
treatment,2,0,0,3,0,0
treatment,2,0,0,3,0,0
treatment,2,0,0,3,0,0
treatment,2,0,0,3,0,0
treatment,2,0,0,3,0,0
treatment,2,0,0,3,0,0
treatment,2,0,0,3,0,0
treatment,2,0,0,4,0,0
treatment,2,0,0,4,0,0
treatment,2,0,0,4,0,0
treatment,2,0,0,4,0,0
treatment,2,0,0,4,0,0
treatment,2,0,0,4,0,0
treatment,2,0,0,4,0,0
treatment,2,0,0,4,0,0
treatment,2,0,0,4,0,0
treatment,2,0,0,4,0,0
treatment,2,0,0,4,0,0
treatment,2,0,0,4,0,0
treatment,2,0,0,4,0,0
treatment,3,0,0,3,0,0
treatment,3,0,0,3,0,0
treatment,3,0,0,3,0,0
treatment,3,0,0,3,0,0
treatment,3,0,0,3,0,0
treatment,3,0,0,3,0,0
treatment,3,0,0,3,0,0
treatment,3,0,0,4,0,0
treatment,3,0,0,4,0,0
treatment,3,0,0,4,0,0
treatment,3,0,0,4,0,0
treatment,3,0,0,4,0,0
treatment,3,0,0,4,0,0
treatment,3,0,0,4,0,0
treatment,3,0,0,4,0,0
treatment,3,0,0,4,0,0
treatment,3,0,0,4,0,0
treatment,3,0,0,4,0,0
treatment,3,0,0,4,0,0
treatment,3,0,0,4,0,0
treatment,3,0,0,4,0,0
treatment,3,0,0,4,0,0
treatment,3,0,0,5,0,0
treatment,3,0,0,5,0,0
treatment,3,0,0,5,0,0
treatment,3,0,0,5,0,0
treatment,3,0,0,5,0,0
treatment,3,0,0,5,0,0
treatment,3,0,0,5,0,0
treatment,3,0,0,5,0,0
treatment,3,0,0,5,0,0
treatment,3,0,0,5,0,0
treatment,3,0,0,5,0,0
treatment,3,0,0,5,0,0
treatment,3,0,0,5,0,0
treatment,3,0,0,5,0,0
treatment,3,0,0,5,0,0
treatment,3,0,0,5,0,0
treatment,4,0,0,4,0,0
treatment,4,0,0,4,0,0
treatment,4,0,0,4,0,0
treatment,4,0,0,4,0,0
treatment,4,0,0,4,0,0
treatment,4,0,0,4,0,0
treatment,4,0,0,4,0,0
treatment,4,0,0,4,0,0
treatment,4,0,0,4,0,0
treatment,4,0,0,5,0,0
treatment,4,0,0,5,0,0
treatment,4,0,0,5,0,0
treatment,4,0,0,5,0,0
treatment,4,0,0,5,0,0
treatment,4,0,0,5,0,0
treatment,4,0,0,5,0,0
treatment,4,0,0,5,0,0
treatment,4,0,0,5,0,0
treatment,4,0,0,5,0,0
treatment,4,0,0,6,0,0
treatment,4,0,0,6,0,0
treatment,4,0,0,6,0,0
treatment,4,0,0,6,0,0
treatment,4,0,0,6,0,0
treatment,4,0,0,6,0,0
treatment,5,0,0,5,0,0
treatment,5,0,0,5,0,0
treatment,5,0,0,5,0,0
treatment,5,0,0,5,0,0
treatment,5,0,0,5,0,0
treatment,5,0,0,5,0,0
treatment,5,0,0,5,0,0
treatment,5,0,0,5,0,0
treatment,5,0,0,5,0,0
treatment,5,0,0,5,0,0
treatment,5,0,0,5,0,0
treatment,5,0,0,6,0,0
treatment,5,0,0,6,0,0
treatment,5,0,0,6,0,0
treatment,5,0,0,6,0,0
treatment,5,0,0,6,0,0
treatment,5,0,0,6,0,0
treatment,5,0,0,6,0,0
treatment,5,0,0,6,0,0
treatment,5,0,0,6,0,0
treatment,5,0,0,6,0,0
treatment,5,0,0,7,0,0
treatment,5,0,0,7,0,0
treatment,5,0,0,7,0,0
treatment,5,0,0,7,0,0
treatment,5,0,0,7,0,0
treatment,5,0,0,7,0,0
treatment,5,0,0,7,0,0
treatment,5,0,0,7,0,0
treatment,5,0,0,7,0,0
treatment,6,0,0,6,0,0
treatment,6,0,0,6,0,0
treatment,6,0,0,6,0,0
treatment,6,0,0,6,0,0
treatment,6,0,0,6,0,0
treatment,6,0,0,6,0,0
treatment,6,0,0,6,0,0
treatment,6,0,0,6,0,0
treatment,6,0,0,7,0,0
treatment,6,0,0,7,0,0
treatment,6,0,0,7,0,0
treatment,6,0,0,7,0,0
treatment,6,0,0,7,0,0
treatment,6,0,0,7,0,0
treatment,6,0,0,7,0,0
treatment,6,0,0,7,0,0
treatment,6,0,0,7,0,0
treatment,6,0,0,7,0,0
treatment,6,0,0,7,0,0
treatment,6,0,0,7,0,0
treatment,6,0,0,7,0,0
treatment,6,0,0,7,0,0
treatment,6,0,0,7,0,0
treatment,6,0,0,8,0,0
treatment,6,0,0,8,0,0
treatment,6,0,0,8,0,0
treatment,6,0,0,8,0,0
treatment,6,0,0,8,0,0
treatment,6,0,0,8,0,0
treatment,6,0,0,8,0,0
treatment,6,0,0,8,0,0
treatment,6,0,0,8,0,0
treatment,6,0,0,8,0,0
