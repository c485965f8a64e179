
89770327 1744 5 3 1638
