2
