
2528735041 510 2 1 15
