Shots: 10,000 fired, 9,881 accepted, 15 rejected as the filter moved, 104 lost to full buffers
  4,883 with no filter
  16 with the 1/6 filter
  4,950 with the 1/36 filter
  32 with the 1/216 filter
Fit: 1.699 analog codes per photon, from 103 heights with no filter

Base m   Top m  Base ft  Top ft  Finding
18,000  and up   59,060  and up  unseen, out of range
 3,600  18,000   11,810  59,060  clear
 3,000   3,600    9,840  11,810  faint layer, 3.5 times the air's echo
   720   3,000    2,360   9,840  clear
   600     720    1,970   2,360  cloud
     0     600        0   1,970  clear
