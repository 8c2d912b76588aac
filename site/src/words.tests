expect without(1) == "Without it, 1 clash"
