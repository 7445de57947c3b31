sensor,x_m,y_m,z_m,cable_delay_ns
A1,0,0,0,100
A2,0,0,-17,185
B1,30,0,0,400
B2,30,0,-17,485
