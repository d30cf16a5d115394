Shots: 30,000 fired, 29,641 accepted, 0 rejected as the filter moved, 359 lost to full buffers
  29,641 with the 1/216 filter
Fit: 1.686 analog codes per photon, from 11 heights with the 1/216 filter

Base m   Top m  Base ft  Top ft  Finding
 7,380  and up   24,210  and up  unseen, above cloud
 7,320   7,380   24,020  24,210  cloud, top not seen
   510   7,320    1,670  24,020  clear
   420     510    1,380   1,670  cloud
     0     420        0   1,380  clear
