Shots: 50 fired, 50 accepted, 0 rejected as the filter moved, 0 lost to full buffers
  50 with no filter
Fit: 1.709 analog codes per photon, from 94 heights with no filter

Base m   Top m  Base ft  Top ft  Finding
 9,960  and up   32,680  and up  unseen, no usable echo
 2,700   9,960    8,860  32,680  clear
 2,100   2,700    6,890   8,860  faint layer, 2.7 times the air's echo
     0   2,100        0   6,890  clear
