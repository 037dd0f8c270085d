Benchmark  Part  Published m  Adjusted m  Residual mm  Tolerance mm  Verdict
BRIDGE        1    98.412000   98.415062       -3.062        11.385  confirmed, held fixed
CHURCH        1   112.773000  112.774911       -1.911         5.797  confirmed, held fixed
COURT         1   104.250000  104.253082       -3.082         4.382  confirmed, held fixed
DEPOT         1   101.909000  101.899324       +9.676        10.120  confirmed, held fixed
MILL          1    95.167000   95.126643      +40.357        14.199  disturbed
SCHOOL        1   108.534000  108.537938       -3.938         4.382  confirmed, held fixed
TBM1          1            -   97.388202            -             -  unsettled: no published height

5 confirmed, 1 disturbed, 1 unsettled; 5 held fixed
