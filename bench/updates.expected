the hills at depth 9: 1009721
pour puddles: 1328921
they're right: true
pour a sea: 3379761
it's right: true
the hills at depth 40: 1009969
pour puddles: 1329169
they're right: true
pour a sea: 3380009
it's right: true
change one cell of a huge box: 1
