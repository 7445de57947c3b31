sensor,start_ns,end_ns
A1,50100,60100
A2,55185,70185
