--shots 2000 --every 1000 --filter 6 --seed 7 --stalls 30
