group,visits_before,purchases_before,spend_cents_before,visits,purchases,spend_cents
control,0,0,0,1,0,0
control,0,0,0,1,0,0
control,0,0,0,1,0,0
control,0,0,0,1,0,0
control,0,0,0,1,0,0
control,0,0,0,1,0,0
control,0,0,0,1,0,0
control,0,0,0,1,0,0
control,0,0,0,1,0,0
control,0,0,0,1,0,0
control,0,0,0,1,0,0
control,0,0,0,1,0,0
control,0,0,0,1,0,0
control,0,0,0,1,0,0
control,0,0,0,1,0,0
control,0,0,0,1,0,0
control,0,0,0,1,0,0
control,0,0,0,1,0,0
control,0,0,0,1,0,0
control,0,0,0,1,0,0
control,0,0,0,1,0,0
control,0,0,0,1,0,0
control,0,0,0,1,0,0
control,0,0,0,1,0,0
control,0,0,0,1,0,0
control,0,0,0,1,0,0
control,0,0,0,1,0,0
control,0,0,0,1,0,0
control,0,0,0,1,0,0
control,0,0,0,1,0,0
control,0,0,0,1,0,0
control,0,0,0,1,0,0
control,0,0,0,1,0,0
control,0,0,0,1,0,0
control,0,0,0,1,0,0
control,0,0,0,1,0,0
control,0,0,0,1,0,0
control,0,0,0,1,0,0
control,0,0,0,1,0,0
control,0,0,0,1,0,0
control,0,0,0,1,0,0
control,0,0,0,1,0,0
control,0,0,0,1,0,0
control,0,0,0,1,0,0
control,0,0,0,1,0,0
control,0,0,0,1,0,0
control,0,0,0,1,0,0
control,0,0,0,1,0,0
control,0,0,0,1,0,0
control,0,0,0,1,0,0
control,0,0,0,1,0,0
control,0,0,0,1,0,0
control,0,0,0,1,0,0
control,0,0,0,1,0,0
control,0,0,0,1,0,0
control,0,0,0,1,0,0
control,0,0,0,1,1,999
control,0,0,0,2,0,0
control,0,0,0,2,0,0
control,0,0,0,2,0,0
control,0,0,0,2,0,0
control,0,0,0,2,0,0
control,0,0,0,2,0,0
control,0,0,0,2,0,0
control,0,0,0,2,0,0
control,0,0,0,2,0,0
control,0,0,0,2,0,0
control,0,0,0,2,0,0
control,0,0,0,2,0,0
control,0,0,0,2,0,0
control,0,0,0,2,0,0
control,0,0,0,2,0,0
control,0,0,0,2,0,0
control,0,0,0,2,0,0
control,0,0,0,2,0,0
control,0,0,0,2,0,0
control,0,0,0,2,0,0
control,0,0,0,2,0,0
control,0,0,0,2,0,0
control,0,0,0,2,0,0
control,0,0,0,2,0,0
control,0,0,0,2,0,0
control,0,0,0,2,0,0
control,0,0,0,2,0,0
control,0,0,0,2,0,0
control,0,0,0,2,0,0
control,0,0,0,2,0,0
control,0,0,0,2,0,0
control,0,0,0,2,0,0
control,0,0,0,2,0,0
control,0,0,0,2,0,0
control,0,0,0,2,0,0
control,0,0,0,2,0,0
control,0,0,0,2,0,0
control,0,0,0,2,0,0
control,0,0,0,2,0,0
control,0,0,0,2,0,0
control,0,0,0,2,0,0
control,0,0,0,2,0,0
control,0,0,0,2,0,0
control,0,0,0,2,0,0
control,0,0,0,2,0,0
control,0,0,0,2,1,999
control,0,0,0,2,1,999
control,0,0,0,3,0,0
control,0,0,0,3,0,0
control,0,0,0,3,0,0
control,0,0,0,3,0,0
control,0,0,0,3,0,0
control,0,0,0,3,0,0
control,0,0,0,3,0,0
control,0,0,0,3,0,0
control,0,0,0,3,0,0
control,0,0,0,3,0,0
control,0,0,0,3,0,0
control,0,0,0,3,0,0
control,0,0,0,3,0,0
control,0,0,0,3,0,0
control,0,0,0,3,0,0
control,0,0,0,3,0,0
control,0,0,0,3,0,0
control,0,0,0,3,0,0
control,0,0,0,3,0,0
control,0,0,0,3,0,0
control,0,0,0,3,0,0
control,0,0,0,3,0,0
control,0,0,0,3,0,0
control,0,0,0,3,0,0
control,0,0,0,3,0,0
control,0,0,0,3,0,0
control,0,0,0,3,0,0
control,0,0,0,3,0,0
control,0,0,0,3,0,0
control,0,0,0,3,0,0
control,0,0,0,3,0,0
control,0,0,0,3,0,0
control,0,0,0,3,0,0
control,0,0,0,3,0,0
control,0,0,0,3,0,0
control,0,0,0,3,0,0
control,0,0,0,3,0,0
control,0,0,0,3,0,0
control,0,0,0,3,0,0
control,0,0,0,3,0,0
control,0,0,0,3,0,0
control,0,0,0,3,0,0
control,0,0,0,3,0,0
control,0,0,0,3,0,0
control,0,0,0,3,0,0
control,0,0,0,3,1,999
control,0,0,0,3,1,999
control,0,0,0,3,1,999
control,0,0,0,3,1,999
control,0,0,0,4,0,0
control,0,0,0,4,0,0
control,0,0,0,4,0,0
control,0,0,0,4,0,0
control,0,0,0,4,0,0
control,0,0,0,4,0,0
control,0,0,0,4,0,0
control,0,0,0,4,0,0
control,0,0,0,4,0,0
control,0,0,0,4,0,0
control,0,0,0,4,0,0
control,0,0,0,4,0,0
control,0,0,0,4,0,0
control,0,0,0,4,0,0
control,0,0,0,4,0,0
control,0,0,0,4,0,0
control,0,0,0,4,0,0
control,0,0,0,4,0,0
control,0,0,0,4,0,0
control,0,0,0,4,0,0
control,0,0,0,4,0,0
control,0,0,0,4,0,0
control,0,0,0,4,0,0
control,0,0,0,4,0,0
control,0,0,0,4,0,0
control,0,0,0,4,0,0
control,0,0,0,4,0,0
control,0,0,0,4,0,0
control,0,0,0,4,0,0
control,0,0,0,4,0,0
control,0,0,0,4,0,0
control,0,0,0,4,0,0
control,0,0,0,4,0,0
control,0,0,0,4,0,0
control,0,0,0,4,0,0
control,0,0,0,4,0,0
control,0,0,0,4,0,0
control,0,0,0,4,0,0
control,0,0,0,4,0,0
control,0,0,0,4,0,0
control,0,0,0,4,0,0
control,0,0,0,4,0,0
control,0,0,0,4,1,999
control,0,0,0,4,1,999
control,0,0,0,4,1,999
control,0,0,0,4,1,999
control,0,0,0,4,1,999
treatment,0,0,0,1,0,0
treatment,0,0,0,1,0,0
treatment,0,0,0,1,0,0
treatment,0,0,0,1,0,0
treatment,0,0,0,1,0,0
treatment,0,0,0,1,0,0
treatment,0,0,0,1,0,0
treatment,0,0,0,1,0,0
treatment,0,0,0,1,0,0
treatment,0,0,0,1,0,0
treatment,0,0,0,1,0,0
treatment,0,0,0,1,0,0
treatment,0,0,0,1,0,0
treatment,0,0,0,1,0,0
treatment,0,0,0,1,0,0
treatment,0,0,0,1,0,0
treatment,0,0,0,1,0,0
treatment,0,0,0,1,0,0
treatment,0,0,0,1,0,0
treatment,0,0,0,1,0,0
treatment,0,0,0,1,0,0
treatment,0,0,0,1,0,0
treatment,0,0,0,1,0,0
treatment,0,0,0,1,0,0
treatment,0,0,0,1,0,0
treatment,0,0,0,1,0,0
treatment,0,0,0,1,0,0
treatment,0,0,0,1,0,0
treatment,0,0,0,1,0,0
treatment,0,0,0,1,0,0
treatment,0,0,0,1,0,0
treatment,0,0,0,1,0,0
treatment,0,0,0,1,0,0
treatment,0,0,0,1,0,0
treatment,0,0,0,1,0,0
treatment,0,0,0,1,0,0
treatment,0,0,0,1,0,0
treatment,0,0,0,1,1,999
treatment,0,0,0,1,1,999
treatment,0,0,0,1,1,999
treatment,0,0,0,1,1,999
treatment,0,0,0,1,1,999
treatment,0,0,0,1,1,999
treatment,0,0,0,1,1,999
treatment,0,0,0,1,1,999
treatment,0,0,0,1,1,999
treatment,0,0,0,1,1,999
treatment,0,0,0,1,1,999
treatment,0,0,0,1,1,999
treatment,0,0,0,1,1,999
treatment,0,0,0,1,1,999
treatment,0,0,0,1,1,999
treatment,0,0,0,1,1,999
treatment,0,0,0,1,1,999
treatment,0,0,0,1,1,999
treatment,0,0,0,1,1,9900
treatment,0,0,0,1,1,9900
treatment,0,0,0,2,0,0
treatment,0,0,0,2,0,0
treatment,0,0,0,2,0,0
treatment,0,0,0,2,0,0
treatment,0,0,0,2,0,0
treatment,0,0,0,2,0,0
treatment,0,0,0,2,0,0
treatment,0,0,0,2,0,0
treatment,0,0,0,2,0,0
treatment,0,0,0,2,0,0
treatment,0,0,0,2,0,0
treatment,0,0,0,2,0,0
treatment,0,0,0,2,0,0
treatment,0,0,0,2,0,0
treatment,0,0,0,2,0,0
treatment,0,0,0,2,0,0
treatment,0,0,0,2,0,0
treatment,0,0,0,2,0,0
treatment,0,0,0,2,0,0
treatment,0,0,0,2,0,0
treatment,0,0,0,2,0,0
treatment,0,0,0,2,0,0
treatment,0,0,0,2,0,0
treatment,0,0,0,2,0,0
treatment,0,0,0,2,0,0
treatment,0,0,0,2,0,0
treatment,0,0,0,2,0,0
treatment,0,0,0,2,0,0
treatment,0,0,0,2,0,0
treatment,0,0,0,2,0,0
treatment,0,0,0,2,0,0
treatment,0,0,0,2,1,999
treatment,0,0,0,2,1,999
treatment,0,0,0,2,1,999
treatment,0,0,0,2,1,999
treatment,0,0,0,2,1,999
treatment,0,0,0,2,1,999
treatment,0,0,0,2,1,999
treatment,0,0,0,2,1,999
treatment,0,0,0,2,1,999
treatment,0,0,0,2,1,999
treatment,0,0,0,2,1,999
treatment,0,0,0,2,1,999
treatment,0,0,0,2,1,9900
treatment,0,0,0,3,0,0
treatment,0,0,0,3,0,0
treatment,0,0,0,3,0,0
treatment,0,0,0,3,0,0
treatment,0,0,0,3,0,0
treatment,0,0,0,3,0,0
treatment,0,0,0,3,0,0
treatment,0,0,0,3,0,0
treatment,0,0,0,3,0,0
treatment,0,0,0,3,0,0
treatment,0,0,0,3,0,0
treatment,0,0,0,3,0,0
treatment,0,0,0,3,0,0
treatment,0,0,0,3,0,0
treatment,0,0,0,3,0,0
treatment,0,0,0,3,0,0
treatment,0,0,0,3,0,0
treatment,0,0,0,3,0,0
treatment,0,0,0,3,0,0
treatment,0,0,0,3,0,0
treatment,0,0,0,3,0,0
treatment,0,0,0,3,0,0
treatment,0,0,0,3,0,0
treatment,0,0,0,3,0,0
treatment,0,0,0,3,0,0
treatment,0,0,0,3,0,0
treatment,0,0,0,3,0,0
treatment,0,0,0,3,0,0
treatment,0,0,0,3,0,0
treatment,0,0,0,3,0,0
treatment,0,0,0,3,0,0
treatment,0,0,0,3,0,0
treatment,0,0,0,3,0,0
treatment,0,0,0,3,1,999
treatment,0,0,0,3,1,999
treatment,0,0,0,3,1,999
treatment,0,0,0,3,1,999
treatment,0,0,0,3,1,999
treatment,0,0,0,3,1,999
treatment,0,0,0,3,1,999
treatment,0,0,0,3,1,999
treatment,0,0,0,3,1,999
treatment,0,0,0,3,1,999
treatment,0,0,0,3,1,999
treatment,0,0,0,3,1,999
treatment,0,0,0,3,1,9900
treatment,0,0,0,3,1,9900
treatment,0,0,0,3,1,9900
treatment,0,0,0,3,1,9900
treatment,0,0,0,3,1,9900
treatment,0,0,0,4,0,0
treatment,0,0,0,4,0,0
treatment,0,0,0,4,0,0
treatment,0,0,0,4,0,0
treatment,0,0,0,4,0,0
treatment,0,0,0,4,0,0
treatment,0,0,0,4,0,0
treatment,0,0,0,4,0,0
treatment,0,0,0,4,0,0
treatment,0,0,0,4,0,0
treatment,0,0,0,4,0,0
treatment,0,0,0,4,0,0
treatment,0,0,0,4,0,0
treatment,0,0,0,4,0,0
treatment,0,0,0,4,0,0
treatment,0,0,0,4,0,0
treatment,0,0,0,4,0,0
treatment,0,0,0,4,0,0
treatment,0,0,0,4,0,0
treatment,0,0,0,4,0,0
treatment,0,0,0,4,0,0
treatment,0,0,0,4,0,0
treatment,0,0,0,4,0,0
treatment,0,0,0,4,0,0
treatment,0,0,0,4,0,0
treatment,0,0,0,4,0,0
treatment,0,0,0,4,0,0
treatment,0,0,0,4,0,0
treatment,0,0,0,4,0,0
treatment,0,0,0,4,0,0
treatment,0,0,0,4,0,0
treatment,0,0,0,4,0,0
treatment,0,0,0,4,0,0
treatment,0,0,0,4,0,0
treatment,0,0,0,4,0,0
treatment,0,0,0,4,0,0
treatment,0,0,0,4,0,0
treatment,0,0,0,4,0,0
treatment,0,0,0,4,0,0
treatment,0,0,0,4,1,999
treatment,0,0,0,4,1,999
treatment,0,0,0,4,1,999
treatment,0,0,0,4,1,999
treatment,0,0,0,4,1,999
treatment,0,0,0,4,1,999
treatment,0,0,0,4,1,999
treatment,0,0,0,4,1,999
treatment,0,0,0,4,1,999
treatment,0,0,0,4,1,999
