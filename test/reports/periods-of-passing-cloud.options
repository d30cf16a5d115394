--shots 8000 --every 2000
