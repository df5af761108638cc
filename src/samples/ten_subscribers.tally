29 control,1,0,0,1,0,0
9 control,1,0,0,2,0,0
6 control,2,0,0,1,0,0
10 control,2,0,0,2,0,0
9 control,2,0,0,3,0,0
1 control,2,1,999,1,1,999
8 control,3,0,0,2,0,0
9 control,3,0,0,3,0,0
9 control,3,0,0,4,0,0
1 control,3,1,999,2,1,999
2 control,3,1,999,4,1,999
11 control,4,0,0,3,0,0
9 control,4,0,0,4,0,0
9 control,4,0,0,5,0,0
2 control,4,1,999,4,1,999
10 control,5,0,0,4,0,0
12 control,5,0,0,5,0,0
11 control,5,0,0,6,0,0
2 control,5,1,999,4,1,999
1 control,5,1,999,6,1,999
14 control,6,0,0,5,0,0
13 control,6,0,0,6,0,0
12 control,6,0,0,7,0,0
1 control,6,1,999,6,1,999
17 treatment,1,0,0,2,0,0
11 treatment,1,0,0,3,0,0
13 treatment,2,0,0,2,0,0
20 treatment,2,0,0,3,0,0
13 treatment,2,0,0,4,0,0
7 treatment,3,0,0,3,0,0
15 treatment,3,0,0,4,0,0
16 treatment,3,0,0,5,0,0
9 treatment,4,0,0,4,0,0
10 treatment,4,0,0,5,0,0
6 treatment,4,0,0,6,0,0
11 treatment,5,0,0,5,0,0
10 treatment,5,0,0,6,0,0
9 treatment,5,0,0,7,0,0
8 treatment,6,0,0,6,0,0
15 treatment,6,0,0,7,0,0
10 treatment,6,0,0,8,0,0
