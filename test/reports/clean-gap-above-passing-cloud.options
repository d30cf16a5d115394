--seed 205 --shots 6000 --stalls 0
