Shots: 10,000 fired, 3,987 accepted, 5 rejected as the filter moved, 6,008 lost to full buffers
  3,936 with no filter
  17 with the 1/6 filter
  17 with the 1/36 filter
  17 with the 1/216 filter
Fit: 1.699 analog codes per photon, from 101 heights with no filter

Base m   Top m  Base ft  Top ft  Finding
18,000  and up   59,060  and up  unseen, out of range
 4,800  18,000   15,750  59,060  clear
 4,200   4,800   13,780  15,750  faint layer, 1.8 times the air's echo
     0   4,200        0  13,780  clear
