group,visits_before,purchases_before,spend_cents_before,visits,purchases,spend_cents
control,2,1,2200,4,1,2200
control,2,1,800,3,1,800
control,2,1,25100,2,1,25100
control,2,1,3100,1,1,3100
control,2,1,4800,2,1,4800
control,2,1,400,3,1,400
control,2,1,2700,4,1,2700
control,2,1,700,2,1,700
control,2,1,40500,3,1,40500
control,2,1,92000,1,1,92000
control,2,1,20000,3,1,20000
control,2,1,1000,1,1,1000
control,2,1,400,2,1,400
control,2,1,8400,4,1,8400
control,2,1,2900,3,1,2900
control,2,1,11400,2,1,11400
control,2,1,4800,4,1,4800
control,2,1,1500,2,1,1500
control,2,1,1000,3,1,1000
control,2,1,2800,2,1,2800
control,2,1,44000,4,1,44000
control,2,1,23800,2,1,23800
control,2,1,551200,3,1,551200
control,2,1,2000,3,1,2000
control,2,1,100,4,1,100
control,2,1,4400,2,1,4400
control,2,1,200,1,1,200
control,2,1,7800,2,1,7800
control,2,1,200,1,1,200
control,2,1,4100,1,1,4100
control,2,1,8200,1,1,8200
control,2,1,1800,1,1,1800
control,2,1,700,1,1,700
control,2,1,2400,3,1,2400
control,2,1,1100,1,1,1100
control,2,1,3000,1,1,3000
control,2,1,7800,3,1,7800
control,2,1,600,2,1,600
control,2,1,6200,1,1,6200
control,2,1,8200,2,1,8200
control,2,1,1600,4,1,1600
control,2,1,6100,3,1,6100
control,2,1,100,4,1,100
control,2,1,8700,1,1,8700
control,2,1,3500,4,1,3500
control,2,1,1600,3,1,1600
control,2,1,34300,2,1,34300
control,2,1,8400,4,1,8400
control,2,1,7500,2,1,7500
control,2,1,400,4,1,400
control,2,1,19700,4,1,19700
control,2,1,7100,1,1,7100
control,2,1,8700,4,1,8700
control,2,1,60600,1,1,60600
control,2,1,27500,3,1,27500
control,2,1,1700,1,1,1700
control,2,1,9300,1,1,9300
control,2,1,1200,3,1,1200
control,2,1,11200,2,1,11200
control,2,1,100,3,1,100
control,2,1,2200,3,1,2200
control,2,1,700,3,1,700
control,2,1,800,1,1,800
control,2,1,1100,3,1,1100
control,2,1,16500,4,1,16500
control,2,1,5800,2,1,5800
control,2,1,400,1,1,400
control,2,1,700,3,1,700
control,2,1,60300,3,1,60300
control,2,1,1400,3,1,1400
control,2,1,100,1,1,100
control,2,1,100,3,1,100
control,2,1,2300,4,1,2300
control,2,1,1900,3,1,1900
control,2,1,3000,3,1,3000
control,2,1,79700,4,1,79700
control,2,1,1000,4,1,1000
control,2,1,300,3,1,300
control,2,1,2200,2,1,2200
control,2,1,2100,3,1,2100
control,2,1,4000,2,1,4000
control,2,1,1900,1,1,1900
control,2,1,25600,2,1,25600
control,2,1,500,2,1,500
control,2,1,30000,1,1,30000
control,2,1,700,2,1,700
control,2,1,200,4,1,200
control,2,1,500,4,1,500
control,2,1,26600,3,1,26600
control,2,1,69600,2,1,69600
control,2,1,8600,3,1,8600
control,2,1,100,4,1,100
control,2,1,7100,4,1,7100
control,2,1,1700,2,1,1700
control,2,1,22000,3,1,22000
control,2,1,3500,1,1,3500
control,2,1,5900,1,1,5900
control,2,1,500,4,1,500
control,2,1,18800,4,1,18800
control,2,1,4500,1,1,4500
treatment,2,1,500,3,0,0
treatment,2,1,1100,3,0,0
treatment,2,1,19100,4,0,0
treatment,2,1,1700,2,0,0
treatment,2,1,4800,3,0,0
treatment,2,1,8200,1,0,0
treatment,2,1,2800,1,0,0
treatment,2,1,5400,3,0,0
treatment,2,1,1500,4,0,0
treatment,2,1,2600,2,0,0
treatment,2,1,600,3,0,0
treatment,2,1,100,4,0,0
treatment,2,1,13700,3,0,0
treatment,2,1,7300,2,0,0
treatment,2,1,26600,3,0,0
treatment,2,1,48500,2,0,0
treatment,2,1,300,3,0,0
treatment,2,1,11900,1,0,0
treatment,2,1,500,1,0,0
treatment,2,1,3900,1,0,0
treatment,2,1,6300,4,0,0
treatment,2,1,4400,2,0,0
treatment,2,1,1800,1,0,0
treatment,2,1,26400,1,0,0
treatment,2,1,2200,1,0,0
treatment,2,1,13400,4,0,0
treatment,2,1,2000,3,0,0
treatment,2,1,900,2,0,0
treatment,2,1,1000,1,0,0
treatment,2,1,8300,1,0,0
treatment,2,1,15500,2,0,0
treatment,2,1,1100,3,0,0
treatment,2,1,6800,1,0,0
treatment,2,1,25300,4,0,0
treatment,2,1,20300,3,0,0
treatment,2,1,200,2,0,0
treatment,2,1,2000,2,0,0
treatment,2,1,11000,2,0,0
treatment,2,1,1200,3,0,0
treatment,2,1,2300,2,0,0
treatment,2,1,4900,1,0,0
treatment,2,1,600,4,0,0
treatment,2,1,6800,4,0,0
treatment,2,1,1200,2,0,0
treatment,2,1,2300,1,0,0
treatment,2,1,2300,4,0,0
treatment,2,1,700,1,0,0
treatment,2,1,700,2,0,0
treatment,2,1,14200,4,0,0
treatment,2,1,600,2,0,0
treatment,2,1,800,2,0,0
treatment,2,1,1000,1,0,0
treatment,2,1,2800,1,0,0
treatment,2,1,17200,4,0,0
treatment,2,1,24800,2,0,0
treatment,2,1,1200,1,0,0
treatment,2,1,26200,2,0,0
treatment,2,1,3700,1,0,0
treatment,2,1,500,4,0,0
treatment,2,1,1600,3,0,0
treatment,2,1,200,2,0,0
treatment,2,1,4000,3,0,0
treatment,2,1,1300,2,0,0
treatment,2,1,1400,2,0,0
treatment,2,1,3500,4,0,0
treatment,2,1,900,2,0,0
treatment,2,1,100,4,0,0
treatment,2,1,1700,3,0,0
treatment,2,1,1300,4,0,0
treatment,2,1,600,3,0,0
treatment,2,1,1800,4,0,0
treatment,2,1,300,1,0,0
treatment,2,1,12700,3,0,0
treatment,2,1,1400,1,0,0
treatment,2,1,5400,4,0,0
treatment,2,1,112400,2,0,0
treatment,2,1,300,2,0,0
treatment,2,1,400,3,0,0
treatment,2,1,1800,4,0,0
treatment,2,1,700,2,0,0
treatment,2,1,25800,4,0,0
treatment,2,1,2000,2,0,0
treatment,2,1,14000,2,0,0
treatment,2,1,3900,4,0,0
treatment,2,1,16400,2,0,0
treatment,2,1,1000,1,0,0
treatment,2,1,10200,3,0,0
treatment,2,1,2300,4,0,0
treatment,2,1,4800,4,0,0
treatment,2,1,1000,1,0,0
treatment,2,1,400,3,0,0
treatment,2,1,5100,4,0,0
treatment,2,1,100,4,0,0
treatment,2,1,300,1,0,0
treatment,2,1,10700,4,0,0
treatment,2,1,14000,1,0,0
treatment,2,1,1100,3,0,0
treatment,2,1,1000,3,0,0
treatment,2,1,100,3,0,0
treatment,2,1,2000,2,0,0
