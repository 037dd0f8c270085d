name,height_m,campaign
BRIDGE,98.4120,1958
CHURCH,112.7730,1934
COURT,104.2500,1988
DEPOT,101.9090,1958
MILL,95.1670,1934
SCHOOL,108.5340,1988
TBM1,,
