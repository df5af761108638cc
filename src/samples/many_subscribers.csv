group,visits_before,purchases_before,spend_cents_before,visits,purchases,spend_cents
control,1,0,0,1,0,0
control,1,0,0,1,0,0
control,1,0,0,1,0,0
control,1,0,0,1,0,0
control,1,0,0,1,0,0
control,1,0,0,1,0,0
control,1,0,0,2,0,0
control,1,1,999,1,1,981
control,1,1,999,1,1,984
control,1,1,999,1,1,986
control,1,1,999,1,1,996
control,1,1,999,1,1,999
control,1,1,999,1,1,999
control,1,1,999,1,1,1004
control,1,1,999,1,1,1005
control,1,1,999,1,1,1005
control,1,1,999,1,1,1013
control,1,1,999,1,1,1016
control,1,1,999,1,1,1018
control,1,1,999,1,1,1019
control,1,1,999,2,1,979
control,1,1,999,2,1,985
control,1,1,999,2,1,989
control,1,1,999,2,1,993
control,1,1,999,2,1,995
control,1,1,999,2,1,998
control,1,1,999,2,1,1008
control,1,1,999,2,1,1010
control,1,1,999,2,1,1019
control,2,0,0,2,0,0
control,2,0,0,2,0,0
control,2,0,0,3,0,0
control,2,0,0,3,0,0
control,2,1,999,1,1,990
control,2,1,999,1,1,993
control,2,1,999,1,1,996
control,2,1,999,1,1,1018
control,2,1,999,2,1,983
control,2,1,999,2,1,985
control,2,1,999,2,1,1001
control,2,1,999,2,1,1012
control,2,1,999,3,1,986
control,2,1,999,3,1,993
control,2,1,999,3,1,995
control,2,1,999,3,1,998
control,2,1,999,3,1,1007
control,2,1,999,3,1,1015
control,2,1,999,3,1,1016
control,3,0,0,3,0,0
control,3,0,0,3,0,0
control,3,0,0,3,0,0
control,3,0,0,3,0,0
control,3,0,0,3,0,0
control,3,0,0,4,0,0
control,3,0,0,4,0,0
control,3,1,999,2,1,981
control,3,1,999,2,1,992
control,3,1,999,2,1,993
control,3,1,999,2,1,999
control,3,1,999,2,1,1000
control,3,1,999,2,1,1012
control,3,1,999,2,1,1017
control,3,1,999,3,1,982
control,3,1,999,3,1,984
control,3,1,999,3,1,986
control,3,1,999,3,1,990
control,3,1,999,3,1,990
control,3,1,999,3,1,999
control,3,1,999,3,1,1009
control,3,1,999,4,1,981
control,3,1,999,4,1,989
control,3,1,999,4,1,992
control,3,1,999,4,1,992
control,3,1,999,4,1,994
control,3,1,999,4,1,997
control,3,1,999,4,1,1010
control,3,1,999,4,1,1017
control,4,0,0,3,0,0
control,4,0,0,3,0,0
control,4,0,0,4,0,0
control,4,0,0,5,0,0
control,4,0,0,5,0,0
control,4,0,0,5,0,0
control,4,0,0,5,0,0
control,4,1,999,3,1,982
control,4,1,999,3,1,984
control,4,1,999,3,1,985
control,4,1,999,3,1,1004
control,4,1,999,3,1,1014
control,4,1,999,4,1,981
control,4,1,999,4,1,1001
control,4,1,999,4,1,1009
control,4,1,999,5,1,984
control,4,1,999,5,1,985
control,4,1,999,5,1,985
control,4,1,999,5,1,990
control,4,1,999,5,1,996
control,4,1,999,5,1,1005
control,4,1,999,5,1,1010
control,5,0,0,6,0,0
control,5,0,0,6,0,0
control,5,1,999,4,1,984
control,5,1,999,4,1,991
control,5,1,999,4,1,992
control,5,1,999,4,1,992
control,5,1,999,4,1,994
control,5,1,999,4,1,997
control,5,1,999,4,1,997
control,5,1,999,4,1,1000
control,5,1,999,4,1,1017
control,5,1,999,5,1,982
control,5,1,999,5,1,985
control,5,1,999,5,1,987
control,5,1,999,5,1,999
control,5,1,999,5,1,1001
control,5,1,999,5,1,1002
control,5,1,999,5,1,1007
control,5,1,999,6,1,979
control,5,1,999,6,1,979
control,5,1,999,6,1,983
control,5,1,999,6,1,991
control,5,1,999,6,1,992
control,5,1,999,6,1,998
control,5,1,999,6,1,1016
control,5,1,999,6,1,1018
control,6,0,0,5,0,0
control,6,0,0,6,0,0
control,6,0,0,7,0,0
control,6,1,999,5,1,979
control,6,1,999,5,1,980
control,6,1,999,5,1,987
control,6,1,999,5,1,988
control,6,1,999,5,1,991
control,6,1,999,5,1,1000
control,6,1,999,5,1,1013
control,6,1,999,5,1,1014
control,6,1,999,6,1,988
control,6,1,999,6,1,991
control,6,1,999,6,1,991
control,6,1,999,6,1,1002
control,6,1,999,6,1,1003
control,6,1,999,6,1,1003
control,6,1,999,6,1,1008
control,6,1,999,6,1,1012
control,6,1,999,6,1,1019
control,6,1,999,7,1,981
control,6,1,999,7,1,1001
control,6,1,999,7,1,1005
control,6,1,999,7,1,1015
control,6,1,999,7,1,1018
treatment,1,0,0,2,0,0
treatment,1,0,0,2,0,0
treatment,1,0,0,2,0,0
treatment,1,0,0,2,0,0
treatment,1,0,0,2,0,0
treatment,1,0,0,3,0,0
treatment,1,0,0,3,0,0
treatment,1,1,999,2,1,993
treatment,1,1,999,2,1,995
treatment,1,1,999,2,1,999
treatment,1,1,999,2,1,1000
treatment,1,1,999,2,1,1002
treatment,1,1,999,2,1,1004
treatment,1,1,999,2,1,1008
treatment,1,1,999,2,1,1009
treatment,1,1,999,2,1,1012
treatment,1,1,999,3,1,988
treatment,1,1,999,3,1,1008
treatment,1,1,999,3,1,1011
treatment,1,1,999,3,1,1014
treatment,1,1,999,3,1,1015
treatment,1,1,999,3,1,1018
treatment,2,0,0,2,0,0
treatment,2,0,0,2,0,0
treatment,2,0,0,3,0,0
treatment,2,0,0,3,0,0
treatment,2,0,0,3,0,0
treatment,2,0,0,3,0,0
treatment,2,0,0,4,0,0
treatment,2,1,999,2,1,979
treatment,2,1,999,2,1,992
treatment,2,1,999,2,1,992
treatment,2,1,999,2,1,998
treatment,2,1,999,2,1,999
treatment,2,1,999,2,1,1008
treatment,2,1,999,2,1,1017
treatment,2,1,999,3,1,986
treatment,2,1,999,3,1,988
treatment,2,1,999,3,1,991
treatment,2,1,999,3,1,1000
treatment,2,1,999,3,1,1001
treatment,2,1,999,3,1,1002
treatment,2,1,999,3,1,1013
treatment,2,1,999,3,1,1015
treatment,2,1,999,3,1,1016
treatment,2,1,999,3,1,1017
treatment,2,1,999,4,1,987
treatment,2,1,999,4,1,988
treatment,2,1,999,4,1,999
treatment,3,0,0,4,0,0
treatment,3,0,0,4,0,0
treatment,3,0,0,4,0,0
treatment,3,0,0,5,0,0
treatment,3,0,0,5,0,0
treatment,3,0,0,5,0,0
treatment,3,1,999,3,1,981
treatment,3,1,999,3,1,983
treatment,3,1,999,3,1,986
treatment,3,1,999,3,1,1003
treatment,3,1,999,3,1,1010
treatment,3,1,999,3,1,1012
treatment,3,1,999,4,1,981
treatment,3,1,999,4,1,990
treatment,3,1,999,4,1,1005
treatment,3,1,999,4,1,1009
treatment,3,1,999,4,1,1014
treatment,3,1,999,5,1,980
treatment,3,1,999,5,1,980
treatment,3,1,999,5,1,986
treatment,3,1,999,5,1,999
treatment,3,1,999,5,1,1003
treatment,3,1,999,5,1,1009
treatment,4,0,0,4,0,0
treatment,4,0,0,4,0,0
treatment,4,0,0,4,0,0
treatment,4,0,0,4,0,0
treatment,4,0,0,4,0,0
treatment,4,0,0,4,0,0
treatment,4,0,0,4,0,0
treatment,4,0,0,5,0,0
treatment,4,0,0,5,0,0
treatment,4,0,0,6,0,0
treatment,4,0,0,6,0,0
treatment,4,1,999,4,1,980
treatment,4,1,999,4,1,980
treatment,4,1,999,4,1,985
treatment,4,1,999,4,1,985
treatment,4,1,999,4,1,985
treatment,4,1,999,4,1,1010
treatment,4,1,999,4,1,1015
treatment,4,1,999,5,1,982
treatment,4,1,999,5,1,986
treatment,4,1,999,5,1,995
treatment,4,1,999,5,1,1002
treatment,4,1,999,5,1,1005
treatment,4,1,999,5,1,1013
treatment,4,1,999,5,1,1019
treatment,4,1,999,6,1,981
treatment,4,1,999,6,1,991
treatment,4,1,999,6,1,1006
treatment,4,1,999,6,1,1016
treatment,5,0,0,5,0,0
treatment,5,0,0,5,0,0
treatment,5,0,0,5,0,0
treatment,5,0,0,6,0,0
treatment,5,0,0,6,0,0
treatment,5,0,0,6,0,0
treatment,5,0,0,6,0,0
treatment,5,0,0,6,0,0
treatment,5,0,0,7,0,0
treatment,5,0,0,7,0,0
treatment,5,0,0,7,0,0
treatment,5,1,999,5,1,979
treatment,5,1,999,5,1,981
treatment,5,1,999,5,1,985
treatment,5,1,999,5,1,988
treatment,5,1,999,5,1,993
treatment,5,1,999,5,1,994
treatment,5,1,999,5,1,1006
treatment,5,1,999,5,1,1012
treatment,5,1,999,6,1,986
treatment,5,1,999,6,1,999
treatment,5,1,999,6,1,1003
treatment,5,1,999,6,1,1009
treatment,5,1,999,7,1,981
treatment,5,1,999,7,1,984
treatment,5,1,999,7,1,995
treatment,5,1,999,7,1,998
treatment,5,1,999,7,1,1000
treatment,6,0,0,6,0,0
treatment,6,0,0,6,0,0
treatment,6,0,0,7,0,0
treatment,6,0,0,7,0,0
treatment,6,0,0,7,0,0
treatment,6,0,0,7,0,0
treatment,6,0,0,7,0,0
treatment,6,0,0,8,0,0
treatment,6,1,999,6,1,981
treatment,6,1,999,6,1,997
treatment,6,1,999,6,1,998
treatment,6,1,999,6,1,1012
treatment,6,1,999,6,1,1013
treatment,6,1,999,6,1,1018
treatment,6,1,999,7,1,984
treatment,6,1,999,7,1,990
treatment,6,1,999,7,1,991
treatment,6,1,999,8,1,986
treatment,6,1,999,8,1,988
treatment,6,1,999,8,1,1005
