Shots: 10,000 fired, 9,899 accepted, 0 rejected as the filter moved, 101 lost to full buffers
  9,899 with the 1/216 filter
Fit: 1.683 analog codes per photon, from 11 heights with the 1/216 filter

Base m   Top m  Base ft  Top ft  Finding
 4,650  and up   15,260  and up  unseen, no usable echo
 2,700   4,650    8,860  15,260  faint layer, 5.3 times the air's echo, top not seen
     0   2,700        0   8,860  clear
