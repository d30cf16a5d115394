Shots: 40,000 fired, 39,461 accepted, 9 rejected as the filter moved, 530 lost to full buffers
  39,413 with no filter
  16 with the 1/6 filter
  16 with the 1/36 filter
  16 with the 1/216 filter
Fit: 1.699 analog codes per photon, from 95 heights with no filter

Base m   Top m  Base ft  Top ft  Finding
12,960  and up   42,520  and up  unseen, no usable echo
 9,990  12,960   32,780  42,520  faint layer, 2.3 times the air's echo, top not seen
     0   9,990        0  32,780  clear
