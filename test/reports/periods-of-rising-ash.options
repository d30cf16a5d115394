--shots 3000 --every 1000
