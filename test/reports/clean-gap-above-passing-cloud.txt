Shots: 6,000 fired, 5,979 accepted, 21 rejected as the filter moved, 0 lost to full buffers
  3,728 with no filter
  2,187 with the 1/6 filter
  32 with the 1/36 filter
  32 with the 1/216 filter
Fit: 1.699 analog codes per photon, from 47 heights with no filter

Base m   Top m  Base ft  Top ft  Finding
18,000  and up   59,060  and up  unseen, out of range
 4,020  18,000   13,190  59,060  clear
 3,480   4,020   11,420  13,190  faint layer, 8.6 times the air's echo
 3,000   3,480    9,840  11,420  clear
 2,520   3,000    8,270   9,840  faint layer, 7.2 times the air's echo
 1,980   2,520    6,500   8,270  clear
 1,860   1,980    6,100   6,500  cloud
     0   1,860        0   6,100  clear
