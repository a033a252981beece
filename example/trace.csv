time_ns,opcode,bytes,priority,tenant
0,read,4096,4,web
100000,read,4096,4,web
200000,write,131072,6,backup
300000,write,65536,6,backup
400000,write,4096,0,db
500000,write,1048576,6,backup
600000,flush,0,4,db
700000,read,8192,4,web
