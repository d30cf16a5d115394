--shots 4000 --every 2000
