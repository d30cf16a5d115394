Shots: 4,000 fired, 4,000 accepted, 0 rejected as the filter moved, 0 lost to full buffers
  4,000 with the 1/36 filter
Fit: 1.700 analog codes per photon, from 42 heights with the 1/36 filter

Base m   Top m  Base ft  Top ft  Finding
 3,210  and up   10,530  and up  unseen, above cloud
 3,000   3,210    9,840  10,530  cloud, top not seen
 1,200   3,000    3,940   9,840  clear
   900   1,200    2,950   3,940  faint layer, 3.5 times the air's echo
     0     900        0   2,950  clear
