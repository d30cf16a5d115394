Shots: 10,000 fired, 9,890 accepted, 9 rejected as the filter moved, 101 lost to full buffers
  9,842 with no filter
  16 with the 1/6 filter
  16 with the 1/36 filter
  16 with the 1/216 filter
Fit: 1.698 analog codes per photon, from 70 heights with no filter

Base m   Top m  Base ft  Top ft  Finding
18,000  and up   59,060  and up  unseen, out of range
 6,000  18,000   19,690  59,060  clear
 5,100   6,000   16,730  19,690  faint layer, 1.4 times the air's echo
 3,900   5,100   12,800  16,730  unseen, in a layer's shadow
 3,000   3,900    9,840  12,800  faint layer, 9.3 times the air's echo, top not seen
     0   3,000        0   9,840  clear
