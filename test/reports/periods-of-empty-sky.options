--shots 2999 --every 1000 --stalls 40
