Shots: 5 fired, 2 accepted, 3 rejected as the filter moved, 0 lost to full buffers
  1 with no filter
  1 with the 1/216 filter
Fit: none, as too little of the echo was sound in both channels

Base m   Top m  Base ft  Top ft  Finding
 2,370  and up    7,780  and up  unseen, above cloud
 2,310   2,370    7,580   7,780  cloud, top not seen
 2,010   2,310    6,590   7,580  unseen, no usable echo
 1,530   2,010    5,020   6,590  clear
 1,500   1,530    4,920   5,020  unseen, no usable echo
 1,290   1,500    4,230   4,920  clear
     0   1,290        0   4,230  unseen, no usable echo
