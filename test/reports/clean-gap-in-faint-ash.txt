Shots: 10,000 fired, 9,893 accepted, 6 rejected as the filter moved, 101 lost to full buffers
  9,861 with the 1/6 filter
  16 with the 1/36 filter
  16 with the 1/216 filter
Fit: 1.702 analog codes per photon, from 47 heights with the 1/6 filter

Base m   Top m  Base ft  Top ft  Finding
18,000  and up   59,060  and up  unseen, out of range
 3,600  18,000   11,810  59,060  clear
 3,000   3,600    9,840  11,810  faint layer, 2.6 times the air's echo
 1,500   3,000    4,920   9,840  clear
     0   1,500        0   4,920  faint layer, 1.9 times the air's echo
