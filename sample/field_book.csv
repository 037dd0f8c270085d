from,to,rise_m,length_km,order
COURT,SCHOOL,4.2851,1.2,first
SCHOOL,CHURCH,4.2374,2.1,first
CHURCH,COURT,-8.5213,2.6,first
COURT,DEPOT,-2.3532,1.6,second
DEPOT,BRIDGE,-3.4830,2.4,second
BRIDGE,COURT,5.8391,3.1,second
BRIDGE,TBM1,-1.0265,0.9,third
TBM1,MILL,-2.2610,1.4,third
MILL,DEPOT,6.7742,3.8,third
