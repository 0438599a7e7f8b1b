Source a.dat
  bytes             32
  SHA-256           9b677276833fc7a329b610a59ed691469336fbf65cf8fbb4d7ad104514904e60
  candidate grids   2x1
  plausible ranges  sst=250..310
  missing codes     9999

Markers
  order and width  records  bytes framed
  big-2            0        0
  big-4            2        32
  big-8            0        0
  little-2         0        0
  little-4         0        0
  little-8         0        0

Number formats
  big-4-ieee32  rejected: no range holds record 1, with values 145..668.234375
  big-4-ibm32   fits, and begins 272, missing
  big-4-ieee64  rejected: no record is the size of a grid
  big-4-ibm64   rejected: no record is the size of a grid

Description run.txt
  big-4-ibm32/2x1/0+1  matches

Interpretation big-4-ibm32/2x1/0+1
  byte order         big-endian
  markers            4 bytes
  numbers            32-bit IBM base-sixteen floating point
  header records     0
  records in a step  1
  steps              2
  bytes              16 marker + 16 data + 0 unexplained = 32

  variable  occurs     shape  missing  inexact  ranges  contents
  tos       each step  2x1    2        0        sst     272..288

Only big-4-ibm32/2x1/0+1 fits.
