--shots 4000 --filter 36 --stalls 0
