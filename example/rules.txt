# The first rule whose filter a submission passes is its class.
urgent    rate=1000    burst=2                 where priority <= 1
writes    rate=1048576 burst=131072 cost=bytes where opcode = "write"
reads     rate=500     burst=1                 where opcode = "read" and tenant != "admin"
backups   rate=10      burst=1                 where opcode = "write" and tenant = "backup"
discards  rate=10      burst=1                 where opcode = "discard"
