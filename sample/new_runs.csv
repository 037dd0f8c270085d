from,to,rise_m,length_km,order
COURT,DEPOT,-2.3571,1.6,first
