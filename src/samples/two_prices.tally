56 control,0,0,0,1,0,0
1 control,0,0,0,1,1,999
45 control,0,0,0,2,0,0
2 control,0,0,0,2,1,999
45 control,0,0,0,3,0,0
4 control,0,0,0,3,1,999
42 control,0,0,0,4,0,0
5 control,0,0,0,4,1,999
37 treatment,0,0,0,1,0,0
18 treatment,0,0,0,1,1,999
2 treatment,0,0,0,1,1,9900
31 treatment,0,0,0,2,0,0
12 treatment,0,0,0,2,1,999
1 treatment,0,0,0,2,1,9900
33 treatment,0,0,0,3,0,0
12 treatment,0,0,0,3,1,999
5 treatment,0,0,0,3,1,9900
39 treatment,0,0,0,4,0,0
10 treatment,0,0,0,4,1,999
