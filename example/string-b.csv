sensor,time_ns
B1,1510
B2,1615
B2,8485
B1,57400
B2,57500
B1,80430
B2,80545
