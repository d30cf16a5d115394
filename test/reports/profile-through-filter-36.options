--shots 500 --filter 36 --profile
