build hills: 1009721
dig craters: 1349417
set cells: 3804481
read cells: 3586370
test lines of sight: 817039
flood the world: 4135609
set the crops: 1352561
set the flood: 213533
add up the dry crops: 1907689200
