Shots: 10,000 fired, 9,890 accepted, 9 rejected as the filter moved, 101 lost to full buffers
  9,842 with no filter
  16 with the 1/6 filter
  16 with the 1/36 filter
  16 with the 1/216 filter
Fit: 1.699 analog codes per photon, from 92 heights with no filter

Base m   Top m  Base ft  Top ft  Finding
18,000  and up   59,060  and up  unseen, out of range
 5,700  18,000   18,700  59,060  clear
 5,100   5,700   16,730  18,700  faint layer, 4.3 times the air's echo
 3,600   5,100   11,810  16,730  clear
 3,000   3,600    9,840  11,810  faint layer, 4.2 times the air's echo
     0   3,000        0   9,840  clear
