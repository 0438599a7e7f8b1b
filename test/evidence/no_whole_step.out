Source a.dat
  bytes             32
  SHA-256           9b677276833fc7a329b610a59ed691469336fbf65cf8fbb4d7ad104514904e60
  candidate grids   2x1
  plausible ranges  sst=250..310
  missing codes     9999

Markers
  order and width  records  bytes framed
  big-2            0        0
  big-4            2        32
  big-8            0        0
  little-2         0        0
  little-4         0        0
  little-8         0        0

Number formats
  big-4-ieee32  rejected: no range holds record 1, with values 145..668.234375
  big-4-ibm32   rejected: --group gives no whole step that has a field
  big-4-ieee64  rejected: no record is the size of a grid
  big-4-ibm64   rejected: no record is the size of a grid

No interpretation fits, so all 32 bytes are unexplained.
