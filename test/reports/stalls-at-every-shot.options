--stalls 100
