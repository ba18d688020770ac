shopper,product
c01,tuna mayo
c01,salmon
c02,tuna mayo
c02,salmon
c02,tuna mayo
c03,tuna mayo
c03,fried chicken
c04,tuna mayo
c04,kelp
c05,tuna mayo
c05,kelp
c06,salmon
c06,salmon
c07,plum
c08,kelp
c08,plum
c09,kelp
c10,fried chicken
c10,salmon
c11,spicy cod roe
c11,tuna mayo
c11,salmon
c12,red bean rice
