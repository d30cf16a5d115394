Shots: 100,000 fired, 98,578 accepted, 9 rejected as the filter moved, 1,413 lost to full buffers
  98,530 with no filter
  16 with the 1/6 filter
  16 with the 1/36 filter
  16 with the 1/216 filter
Fit: 1.699 analog codes per photon, from 77 heights with no filter

Base m   Top m  Base ft  Top ft  Finding
15,750  and up   51,670  and up  unseen, no usable echo
 4,800  15,750   15,750  51,670  clear
 4,500   4,800   14,760  15,750  cloud
     0   4,500        0  14,760  clear
