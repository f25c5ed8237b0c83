panel core 48
panel FP 24
patch core.1 FP.1
trunk FP.1 idf-2a.pp_1.1
patch core.2 core.10
