"spend_cents","name","purchases_before","visits","group","spend_cents_before","purchases","visits_before"
"0","Lee, ""Ann""","0","2","control","0","0","0"
12613,,0,1,treatment,0,1,0
21397,Zoë,5,14,control,20716,8,12
2324,"a,b",0,6,control,0,2,1
0,"Lee, ""Ann""",1,1,control,6457,0,4
"0",,"0","2","treatment","0","0","0"
0,Zoë,1,2,control,1023,0,1
1958,"a,b",1,4,control,2045,1,1
6332,"Lee, ""Ann""",1,7,control,2411,3,10
14443,,1,3,control,3272,1,1
"45238",Zoë,"4","8","control","25800","5","10"
0,"a,b",0,3,treatment,-2738,0,0
1781,"Lee, ""Ann""",0,6,treatment,0,1,6
3616,,0,3,control,0,1,0
0,Zoë,0,3,treatment,0,0,0
"8334","a,b","1","2","control","6799","2","2"
747,"Lee, ""Ann""",0,7,treatment,0,1,0
9058,,0,12,treatment,0,3,0
11698,Zoë,2,8,treatment,6969,2,2
2572,"a,b",1,7,treatment,3743,1,5
"11029","Lee, ""Ann""","6","17","control","24928","4","18"

0,,0,1,treatment,-4517,0,0
0,Zoë,3,4,treatment,6583,0,5
0,"a,b",1,2,treatment,2619,0,1
0,"Lee, ""Ann""",0,1,control,0,0,0
"1507",,"2","4","control","4139","1","3"
1320,Zoë,0,5,control,0,1,0
8308,"a,b",0,5,control,0,3,1
14214,"Lee, ""Ann""",3,4,control,9033,4,6
4601,,1,5,control,3719,2,1
"2643",Zoë,"2","4","treatment","6343","1","4"
1781,"a,b",2,5,treatment,8831,1,5
3820,"Lee, ""Ann""",0,5,control,0,1,4
6832,,4,6,control,21672,1,8
3165,Zoë,8,8,treatment,22647,1,12
"0","a,b","1","3","treatment","3280","0","2"
34792,"Lee, ""Ann""",0,5,control,0,4,0
1495,,0,3,control,0,1,1
3654,Zoë,3,7,treatment,4741,2,5
0,"a,b",1,1,treatment,985,0,2
"21225","Lee, ""Ann""","0","11","control","0","7","0"
4702,,1,1,treatment,8739,1,1
0,Zoë,0,1,control,0,0,1
0,"a,b",0,2,treatment,0,0,2
0,"Lee, ""Ann""",0,2,treatment,0,0,0
"4486",,"0","5","control","0","2","0"
5811,Zoë,0,2,treatment,0,2,0
8657,"a,b",0,9,control,0,4,0
0,"Lee, ""Ann""",1,2,treatment,1146,0,3
6729,,0,3,treatment,0,2,2
"11473",Zoë,"3","5","control","12532","3","8"
5262,"a,b",4,7,treatment,8563,1,4
7032,"Lee, ""Ann""",0,5,control,0,2,1
0,,2,2,treatment,15040,0,2
15568,Zoë,0,7,control,0,3,2
"6116","a,b","1","8","treatment","6380","2","3"
3679,"Lee, ""Ann""",1,4,treatment,6334,1,5
3494,,0,1,treatment,0,1,0
18610,Zoë,5,13,treatment,12079,3,10
0,"a,b",0,3,treatment,0,0,0
"16053","Lee, ""Ann""","0","15","control","0","5","0"
10358,,0,19,treatment,0,4,0
5275,Zoë,4,14,treatment,11821,2,7
10539,"a,b",4,9,treatment,8219,4,10
0,"Lee, ""Ann""",0,1,treatment,0,0,0
"3065",,"0","1","control","0","1","0"
9293,Zoë,1,10,control,1750,4,2
0,"a,b",2,3,control,7762,0,7
22947,"Lee, ""Ann""",1,8,control,3444,5,1
1566,,0,9,treatment,0,1,0
"8357",Zoë,"5","12","treatment","15208","1","13"
0,"a,b",0,2,control,0,0,0
12275,"Lee, ""Ann""",0,5,control,0,3,0
0,,3,4,treatment,6345,0,11
0,Zoë,0,1,control,0,0,0
"4452","a,b","0","7","control","0","3","8"
5863,"Lee, ""Ann""",0,7,control,0,3,0
13440,,6,13,treatment,24180,5,14
0,Zoë,4,2,treatment,8740,0,6
-3017,"a,b",0,2,control,0,0,0
"0","Lee, ""Ann""","0","1","treatment","0","0","0"
0,,0,1,control,0,0,0
7217,Zoë,2,3,control,4333,2,2
3614,"a,b",0,2,control,0,1,1
0,"Lee, ""Ann""",4,2,treatment,16373,0,6
"5216",,"2","5","control","2763","2","7"
1012,Zoë,0,1,control,0,1,0