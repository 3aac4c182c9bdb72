industry,period,value
coal,2001,12
coal,2002,11
coal,2003,10
coal,2004,9
coal,2005,8
oil,2001,48
oil,2002,50
oil,2003,54
oil,2004,55
oil,2005,52
utilities,2001,suppressed
utilities,2002,66
utilities,2003,68
utilities,2004,70
utilities,2005,72
