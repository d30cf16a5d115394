--shots 2000 --every 1000
