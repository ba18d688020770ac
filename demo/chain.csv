store,shopper,product
Ueno,c01,salmon
Ueno,c02,salmon
Ueno,c03,kelp
Ueno,c04,plum
Kanda,c01,tuna mayo
Kanda,c05,tuna mayo
Kanda,c06,salmon
Kanda,c04,plum
