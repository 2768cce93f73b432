use tiny grids: 6999995
set noise: 1398097
map and combine noise: 13980970
paint names: 508809
set stars: 5589465
read stars: 400000
look from star to star: 2104959
