wet_t,cu,mo
290,0.71,0.02
305,0.12,0.01
298,0.64,0.03
