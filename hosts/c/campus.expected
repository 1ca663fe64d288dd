183184577 free, 216815423 conflicts, 0 invalid, 884926 dropped
checksum 02fd6aff19d9b8db
