--filter 1 --stalls 0
