Shots: 10,000 fired, 9,890 accepted, 9 rejected as the filter moved, 101 lost to full buffers
  9,842 with no filter
  16 with the 1/6 filter
  16 with the 1/36 filter
  16 with the 1/216 filter
Fit: 1.699 analog codes per photon, from 107 heights with no filter

Base m   Top m  Base ft  Top ft  Finding
11,100  and up   36,420  and up  unseen, no usable echo
10,500  11,100   34,450  36,420  faint layer, 2.6 times the air's echo, top not seen
 7,920  10,500   25,980  34,450  unseen, above cloud
 6,990   7,920   22,930  25,980  cloud, top not seen
     0   6,990        0  22,930  clear
