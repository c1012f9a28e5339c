
290991257 452 2 1 15
