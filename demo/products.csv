product,width,required
tuna mayo,80,
salmon,80,
plum,75,yes
kelp,75,
spicy cod roe,80,
fried chicken,110,
red bean rice,70,
