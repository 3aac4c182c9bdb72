from,to
coal,mining
oil,mining
utilities,power
utilities,water
