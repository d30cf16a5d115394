Shots: 10,000 fired, 9,890 accepted, 9 rejected as the filter moved, 101 lost to full buffers
  9,842 with no filter
  16 with the 1/6 filter
  16 with the 1/36 filter
  16 with the 1/216 filter
Fit: 1.700 analog codes per photon, from 67 heights with no filter

Base m   Top m  Base ft  Top ft  Finding
18,000  and up   59,060  and up  unseen, out of range
 4,500  18,000   14,760  59,060  clear
 3,900   4,500   12,800  14,760  faint layer, 4.6 times the air's echo
 2,700   3,900    8,860  12,800  unseen, in a layer's shadow
 2,100   2,700    6,890   8,860  faint layer, 25.3 times the air's echo, top not seen
     0   2,100        0   6,890  clear
