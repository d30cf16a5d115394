Shots: 10,000 fired, 9,877 accepted, 21 rejected as the filter moved, 102 lost to full buffers
  6,820 with no filter
  32 with the 1/6 filter
  32 with the 1/36 filter
  2,993 with the 1/216 filter
Fit: 1.699 analog codes per photon, from 101 heights with no filter

Base m   Top m  Base ft  Top ft  Finding
18,000  and up   59,060  and up  unseen, out of range
 4,800  18,000   15,750  59,060  clear
 4,200   4,800   13,780  15,750  faint layer, 1.8 times the air's echo
   690   4,200    2,260  13,780  clear
   600     690    1,970   2,260  cloud
     0     600        0   1,970  clear
