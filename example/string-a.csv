sensor,time_ns
A1,1100
A1,1160
A2,1225
A1,3400
A2,3505
A1,30100
A1,52100
A2,80185
