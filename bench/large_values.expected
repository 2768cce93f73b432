the hills: 1009721
update far from hills at [0, 0]: 93
fill far from hills at [0, 0]: 93
update far from hills at [1536, 1536]: 89
fill far from hills at [1536, 1536]: 89
set far from a long text: 165
the saves' sizes: 875828 and 1833830
load and save values of 1,000 bytes: 1
refuse values of 480,000 bytes: 1
share them, with a test that reads one byte: 873813
