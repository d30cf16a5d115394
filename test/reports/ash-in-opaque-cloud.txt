Shots: 1,000 fired, 986 accepted, 0 rejected as the filter moved, 14 lost to full buffers
  986 with the 1/216 filter
Fit: 1.704 analog codes per photon, from 14 heights with the 1/216 filter

Base m   Top m  Base ft  Top ft  Finding
   600  and up    1,970  and up  unseen, above cloud
   330     600    1,080   1,970  cloud, top not seen
     0     330        0   1,080  clear
