--shots 10000 --every 1000
