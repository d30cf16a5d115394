--filter 1 --shots 5 --seed 1569 --stalls 0
