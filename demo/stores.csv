store,width,kinds
Ueno,240,
Kanda,160,2
