--shots 40000
