6 control,1,0,0,1,0,0
1 control,1,0,0,2,0,0
1 control,1,1,999,1,1,981
1 control,1,1,999,1,1,984
1 control,1,1,999,1,1,986
1 control,1,1,999,1,1,996
2 control,1,1,999,1,1,999
1 control,1,1,999,1,1,1004
2 control,1,1,999,1,1,1005
1 control,1,1,999,1,1,1013
1 control,1,1,999,1,1,1016
1 control,1,1,999,1,1,1018
1 control,1,1,999,1,1,1019
1 control,1,1,999,2,1,979
1 control,1,1,999,2,1,985
1 control,1,1,999,2,1,989
1 control,1,1,999,2,1,993
1 control,1,1,999,2,1,995
1 control,1,1,999,2,1,998
1 control,1,1,999,2,1,1008
1 control,1,1,999,2,1,1010
1 control,1,1,999,2,1,1019
2 control,2,0,0,2,0,0
2 control,2,0,0,3,0,0
1 control,2,1,999,1,1,990
1 control,2,1,999,1,1,993
1 control,2,1,999,1,1,996
1 control,2,1,999,1,1,1018
1 control,2,1,999,2,1,983
1 control,2,1,999,2,1,985
1 control,2,1,999,2,1,1001
1 control,2,1,999,2,1,1012
1 control,2,1,999,3,1,986
1 control,2,1,999,3,1,993
1 control,2,1,999,3,1,995
1 control,2,1,999,3,1,998
1 control,2,1,999,3,1,1007
1 control,2,1,999,3,1,1015
1 control,2,1,999,3,1,1016
5 control,3,0,0,3,0,0
2 control,3,0,0,4,0,0
1 control,3,1,999,2,1,981
1 control,3,1,999,2,1,992
1 control,3,1,999,2,1,993
1 control,3,1,999,2,1,999
1 control,3,1,999,2,1,1000
1 control,3,1,999,2,1,1012
1 control,3,1,999,2,1,1017
1 control,3,1,999,3,1,982
1 control,3,1,999,3,1,984
1 control,3,1,999,3,1,986
2 control,3,1,999,3,1,990
1 control,3,1,999,3,1,999
1 control,3,1,999,3,1,1009
1 control,3,1,999,4,1,981
1 control,3,1,999,4,1,989
2 control,3,1,999,4,1,992
1 control,3,1,999,4,1,994
1 control,3,1,999,4,1,997
1 control,3,1,999,4,1,1010
1 control,3,1,999,4,1,1017
2 control,4,0,0,3,0,0
1 control,4,0,0,4,0,0
4 control,4,0,0,5,0,0
1 control,4,1,999,3,1,982
1 control,4,1,999,3,1,984
1 control,4,1,999,3,1,985
1 control,4,1,999,3,1,1004
1 control,4,1,999,3,1,1014
1 control,4,1,999,4,1,981
1 control,4,1,999,4,1,1001
1 control,4,1,999,4,1,1009
1 control,4,1,999,5,1,984
2 control,4,1,999,5,1,985
1 control,4,1,999,5,1,990
1 control,4,1,999,5,1,996
1 control,4,1,999,5,1,1005
1 control,4,1,999,5,1,1010
2 control,5,0,0,6,0,0
1 control,5,1,999,4,1,984
1 control,5,1,999,4,1,991
2 control,5,1,999,4,1,992
1 control,5,1,999,4,1,994
2 control,5,1,999,4,1,997
1 control,5,1,999,4,1,1000
1 control,5,1,999,4,1,1017
1 control,5,1,999,5,1,982
1 control,5,1,999,5,1,985
1 control,5,1,999,5,1,987
1 control,5,1,999,5,1,999
1 control,5,1,999,5,1,1001
1 control,5,1,999,5,1,1002
1 control,5,1,999,5,1,1007
2 control,5,1,999,6,1,979
1 control,5,1,999,6,1,983
1 control,5,1,999,6,1,991
1 control,5,1,999,6,1,992
1 control,5,1,999,6,1,998
1 control,5,1,999,6,1,1016
1 control,5,1,999,6,1,1018
1 control,6,0,0,5,0,0
1 control,6,0,0,6,0,0
1 control,6,0,0,7,0,0
1 control,6,1,999,5,1,979
1 control,6,1,999,5,1,980
1 control,6,1,999,5,1,987
1 control,6,1,999,5,1,988
1 control,6,1,999,5,1,991
1 control,6,1,999,5,1,1000
1 control,6,1,999,5,1,1013
1 control,6,1,999,5,1,1014
1 control,6,1,999,6,1,988
2 control,6,1,999,6,1,991
1 control,6,1,999,6,1,1002
2 control,6,1,999,6,1,1003
1 control,6,1,999,6,1,1008
1 control,6,1,999,6,1,1012
1 control,6,1,999,6,1,1019
1 control,6,1,999,7,1,981
1 control,6,1,999,7,1,1001
1 control,6,1,999,7,1,1005
1 control,6,1,999,7,1,1015
1 control,6,1,999,7,1,1018
5 treatment,1,0,0,2,0,0
2 treatment,1,0,0,3,0,0
1 treatment,1,1,999,2,1,993
1 treatment,1,1,999,2,1,995
1 treatment,1,1,999,2,1,999
1 treatment,1,1,999,2,1,1000
1 treatment,1,1,999,2,1,1002
1 treatment,1,1,999,2,1,1004
1 treatment,1,1,999,2,1,1008
1 treatment,1,1,999,2,1,1009
1 treatment,1,1,999,2,1,1012
1 treatment,1,1,999,3,1,988
1 treatment,1,1,999,3,1,1008
1 treatment,1,1,999,3,1,1011
1 treatment,1,1,999,3,1,1014
1 treatment,1,1,999,3,1,1015
1 treatment,1,1,999,3,1,1018
2 treatment,2,0,0,2,0,0
4 treatment,2,0,0,3,0,0
1 treatment,2,0,0,4,0,0
1 treatment,2,1,999,2,1,979
2 treatment,2,1,999,2,1,992
1 treatment,2,1,999,2,1,998
1 treatment,2,1,999,2,1,999
1 treatment,2,1,999,2,1,1008
1 treatment,2,1,999,2,1,1017
1 treatment,2,1,999,3,1,986
1 treatment,2,1,999,3,1,988
1 treatment,2,1,999,3,1,991
1 treatment,2,1,999,3,1,1000
1 treatment,2,1,999,3,1,1001
1 treatment,2,1,999,3,1,1002
1 treatment,2,1,999,3,1,1013
1 treatment,2,1,999,3,1,1015
1 treatment,2,1,999,3,1,1016
1 treatment,2,1,999,3,1,1017
1 treatment,2,1,999,4,1,987
1 treatment,2,1,999,4,1,988
1 treatment,2,1,999,4,1,999
3 treatment,3,0,0,4,0,0
3 treatment,3,0,0,5,0,0
1 treatment,3,1,999,3,1,981
1 treatment,3,1,999,3,1,983
1 treatment,3,1,999,3,1,986
1 treatment,3,1,999,3,1,1003
1 treatment,3,1,999,3,1,1010
1 treatment,3,1,999,3,1,1012
1 treatment,3,1,999,4,1,981
1 treatment,3,1,999,4,1,990
1 treatment,3,1,999,4,1,1005
1 treatment,3,1,999,4,1,1009
1 treatment,3,1,999,4,1,1014
2 treatment,3,1,999,5,1,980
1 treatment,3,1,999,5,1,986
1 treatment,3,1,999,5,1,999
1 treatment,3,1,999,5,1,1003
1 treatment,3,1,999,5,1,1009
7 treatment,4,0,0,4,0,0
2 treatment,4,0,0,5,0,0
2 treatment,4,0,0,6,0,0
2 treatment,4,1,999,4,1,980
3 treatment,4,1,999,4,1,985
1 treatment,4,1,999,4,1,1010
1 treatment,4,1,999,4,1,1015
1 treatment,4,1,999,5,1,982
1 treatment,4,1,999,5,1,986
1 treatment,4,1,999,5,1,995
1 treatment,4,1,999,5,1,1002
1 treatment,4,1,999,5,1,1005
1 treatment,4,1,999,5,1,1013
1 treatment,4,1,999,5,1,1019
1 treatment,4,1,999,6,1,981
1 treatment,4,1,999,6,1,991
1 treatment,4,1,999,6,1,1006
1 treatment,4,1,999,6,1,1016
3 treatment,5,0,0,5,0,0
5 treatment,5,0,0,6,0,0
3 treatment,5,0,0,7,0,0
1 treatment,5,1,999,5,1,979
1 treatment,5,1,999,5,1,981
1 treatment,5,1,999,5,1,985
1 treatment,5,1,999,5,1,988
1 treatment,5,1,999,5,1,993
1 treatment,5,1,999,5,1,994
1 treatment,5,1,999,5,1,1006
1 treatment,5,1,999,5,1,1012
1 treatment,5,1,999,6,1,986
1 treatment,5,1,999,6,1,999
1 treatment,5,1,999,6,1,1003
1 treatment,5,1,999,6,1,1009
1 treatment,5,1,999,7,1,981
1 treatment,5,1,999,7,1,984
1 treatment,5,1,999,7,1,995
1 treatment,5,1,999,7,1,998
1 treatment,5,1,999,7,1,1000
2 treatment,6,0,0,6,0,0
5 treatment,6,0,0,7,0,0
1 treatment,6,0,0,8,0,0
1 treatment,6,1,999,6,1,981
1 treatment,6,1,999,6,1,997
1 treatment,6,1,999,6,1,998
1 treatment,6,1,999,6,1,1012
1 treatment,6,1,999,6,1,1013
1 treatment,6,1,999,6,1,1018
1 treatment,6,1,999,7,1,984
1 treatment,6,1,999,7,1,990
1 treatment,6,1,999,7,1,991
1 treatment,6,1,999,8,1,986
1 treatment,6,1,999,8,1,988
1 treatment,6,1,999,8,1,1005
