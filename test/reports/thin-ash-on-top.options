--shots 1000
