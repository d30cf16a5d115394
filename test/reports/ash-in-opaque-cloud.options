--shots 1000 --seed 73
