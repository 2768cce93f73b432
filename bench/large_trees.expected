fill a million columns: 4037881
fill one unaligned box: 9915529
map: 4037881
combine: 13847929
read a million cells: 391730
test a million lines of sight: 565647
fill 10^12 cells of the largest quadtree: 15999973
