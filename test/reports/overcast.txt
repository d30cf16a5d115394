Shots: 10,000 fired, 9,899 accepted, 0 rejected as the filter moved, 101 lost to full buffers
  9,899 with the 1/216 filter
Fit: 1.694 analog codes per photon, from 13 heights with the 1/216 filter

Base m   Top m  Base ft  Top ft  Finding
   840  and up    2,760  and up  unseen, above cloud
   600     840    1,970   2,760  cloud, top not seen
     0     600        0   1,970  clear
