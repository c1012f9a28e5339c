
440691972 541 3 1 15

