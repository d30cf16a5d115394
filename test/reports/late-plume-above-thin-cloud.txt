Shots: 10,000 fired, 9,896 accepted, 3 rejected as the filter moved, 101 lost to full buffers
  9,880 with the 1/36 filter
  16 with the 1/216 filter
Fit: 1.698 analog codes per photon, from 36 heights with the 1/36 filter

Base m   Top m  Base ft  Top ft  Finding
10,020  and up   32,870  and up  unseen, no usable echo
 6,000  10,020   19,690  32,870  clear
 5,100   6,000   16,730  19,690  faint layer, 1.2 times the air's echo
 3,900   5,100   12,800  16,730  unseen, in a layer's shadow
 3,000   3,900    9,840  12,800  faint layer, 8.9 times the air's echo, top not seen
 1,620   3,000    5,310   9,840  clear
 1,500   1,620    4,920   5,310  cloud
     0   1,500        0   4,920  clear
