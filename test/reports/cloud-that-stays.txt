Shots: 10,000 fired, 9,887 accepted, 12 rejected as the filter moved, 101 lost to full buffers
  43 with no filter
  16 with the 1/6 filter
  16 with the 1/36 filter
  9,812 with the 1/216 filter
Fit: 1.694 analog codes per photon, from 13 heights with the 1/216 filter

Base m   Top m  Base ft  Top ft  Finding
   750  and up    2,460  and up  unseen, above cloud
   600     750    1,970   2,460  cloud, top not seen
     0     600        0   1,970  clear
