panel pp_1 24
panel Sw1 48
patch pp_1.1 Sw1.48
