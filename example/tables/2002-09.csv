industry,period,value
coal,1999,0
coal,2000,8
coal,2001,10
oil,1999,30
oil,2000,suppressed
oil,2001,40
utilities,1999,50
utilities,2000,52
utilities,2001,55
