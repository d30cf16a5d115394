--filter 6
