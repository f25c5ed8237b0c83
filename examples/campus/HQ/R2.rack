# Server room, first floor
panel A 24
panel SRV 4

patch A.1 SRV.1
patch A.2 SRV.2
