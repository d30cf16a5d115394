Shots: 10,000 fired, 9,893 accepted, 6 rejected as the filter moved, 101 lost to full buffers
  9,861 with the 1/6 filter
  16 with the 1/36 filter
  16 with the 1/216 filter
Fit: 1.704 analog codes per photon, from 41 heights with the 1/6 filter

Base m   Top m  Base ft  Top ft  Finding
18,000  and up   59,060  and up  unseen, out of range
 5,700  18,000   18,700  59,060  clear
 5,100   5,700   16,730  18,700  faint layer, 5.1 times the air's echo
 3,600   5,100   11,810  16,730  clear
 3,000   3,600    9,840  11,810  faint layer, 4.2 times the air's echo
 1,620   3,000    5,310   9,840  clear
 1,500   1,620    4,920   5,310  cloud
     0   1,500        0   4,920  clear
