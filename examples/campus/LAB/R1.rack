panel SW 24
panel A 24

patch SW.1 A.1

# These are wrong on purpose, to show the reports.
patch SW.2 A.2
patch SW.3 A.2
patch A.5 A.6
trunk A.5 A.6
patch SW.7 R9.A.7
