Shots: 10,000 fired, 9,899 accepted, 0 rejected as the filter moved, 101 lost to full buffers
  9,899 with the 1/216 filter
Fit: 1.686 analog codes per photon, from 11 heights with the 1/216 filter

Base m   Top m  Base ft  Top ft  Finding
 9,690  and up   31,790  and up  unseen, no usable echo
 2,700   9,690    8,860  31,790  clear
 2,100   2,700    6,890   8,860  faint layer, 2.7 times the air's echo
     0   2,100        0   6,890  clear
