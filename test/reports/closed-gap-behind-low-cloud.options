--shots 100000 --seed 34
