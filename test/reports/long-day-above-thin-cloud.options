--shots 100000
