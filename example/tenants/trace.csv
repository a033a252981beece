time_ns,opcode,bytes,tenant
0,write,4096,web
0,write,4096,db
0,write,4096,db
0,write,4096,db
