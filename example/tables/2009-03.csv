industry,period,value
mining,2007,81
mining,2008,79
power,2007,64
power,2008,65
water,2007,33
water,2008,suppressed
