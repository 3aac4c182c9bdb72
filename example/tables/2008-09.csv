industry,period,value
mining,2005,75
mining,2006,78
mining,2007,80
power,2005,60
power,2006,62
power,2007,63
water,2005,30
water,2006,31
water,2007,33
