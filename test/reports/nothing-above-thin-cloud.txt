Shots: 10,000 fired, 9,890 accepted, 9 rejected as the filter moved, 101 lost to full buffers
  9,842 with no filter
  16 with the 1/6 filter
  16 with the 1/36 filter
  16 with the 1/216 filter
Fit: 1.700 analog codes per photon, from 131 heights with no filter

Base m   Top m  Base ft  Top ft  Finding
18,000  and up   59,060  and up  unseen, out of range
 9,900  18,000   32,480  59,060  clear
 9,000   9,900   29,530  32,480  faint layer, 39.8 times the air's echo
     0   9,000        0  29,530  clear
