# Comms room, ground floor
panel SW 48
panel A 24

# The trunks up to the server room
trunk A.1 R2.A.1
trunk A.2 R2.A.2
trunk A.3 R2.A.3

patch SW.1 A.1
patch SW.2 A.2
