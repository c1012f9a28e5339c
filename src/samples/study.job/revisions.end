
3848731345 442 2 1 15
