--shots 60000 --every 20000
