writes rate=1000 burst=1 per=tenant where opcode = "write"
