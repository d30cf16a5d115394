--filter 216
