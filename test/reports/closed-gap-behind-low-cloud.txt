Shots: 100,000 fired, 98,498 accepted, 0 rejected as the filter moved, 1,502 lost to full buffers
  98,498 with the 1/216 filter
Fit: 1.687 analog codes per photon, from 10 heights with the 1/216 filter

Base m   Top m  Base ft  Top ft  Finding
 7,410  and up   24,310  and up  unseen, above cloud
 7,320   7,410   24,020  24,310  cloud, top not seen
   330   7,320    1,080  24,020  clear
   300     330      980   1,080  cloud
     0     300        0     980  clear
