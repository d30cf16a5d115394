--shots 50 --filter 1
