Shots: 10,000 fired, 9,890 accepted, 9 rejected as the filter moved, 101 lost to full buffers
  9,842 with no filter
  16 with the 1/6 filter
  16 with the 1/36 filter
  16 with the 1/216 filter
Fit: 1.699 analog codes per photon, from 83 heights with no filter

Base m   Top m  Base ft  Top ft  Finding
11,550  and up   37,890  and up  unseen, no usable echo
 4,800  11,550   15,750  37,890  clear
 4,500   4,800   14,760  15,750  cloud
     0   4,500        0  14,760  clear
