Shots: 10,000 fired, 9,890 accepted, 9 rejected as the filter moved, 101 lost to full buffers
  9,842 with no filter
  16 with the 1/6 filter
  16 with the 1/36 filter
  16 with the 1/216 filter
Fit: 1.700 analog codes per photon, from 107 heights with no filter

Base m   Top m  Base ft  Top ft  Finding
18,000  and up   59,060  and up  unseen, out of range
 5,100  18,000   16,730  59,060  clear
 4,200   5,100   13,780  16,730  faint layer, 2.5 times the air's echo
     0   4,200        0  13,780  clear
