Shots: 10,000 fired, 9,899 accepted, 0 rejected as the filter moved, 101 lost to full buffers
  9,899 with the 1/6 filter
Fit: 1.700 analog codes per photon, from 62 heights with the 1/6 filter

Base m   Top m  Base ft  Top ft  Finding
18,000  and up   59,060  and up  unseen, out of range
 2,700  18,000    8,860  59,060  clear
 2,100   2,700    6,890   8,860  faint layer, 2.7 times the air's echo
     0   2,100        0   6,890  clear
