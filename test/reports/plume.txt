Shots: 10,000 fired, 9,890 accepted, 9 rejected as the filter moved, 101 lost to full buffers
  9,842 with no filter
  16 with the 1/6 filter
  16 with the 1/36 filter
  16 with the 1/216 filter
Fit: 1.699 analog codes per photon, from 129 heights with no filter

Base m   Top m  Base ft  Top ft  Finding
18,000  and up   59,060  and up  unseen, out of range
 7,500  18,000   24,610  59,060  clear
 6,990   7,500   22,930  24,610  faint layer, 8.6 times the air's echo
 5,820   6,990   19,090  22,930  unseen, in a layer's shadow
 5,190   5,820   17,030  19,090  faint layer, 21.4 times the air's echo, top not seen
     0   5,190        0  17,030  clear
