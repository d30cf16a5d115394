--shots 30000 --seed 808
