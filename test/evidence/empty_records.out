Source a.dat
  bytes             63
  SHA-256           61fb7957469fcbf05b2a6b923c56ea06fb6a5c1e670a641de0eca409f9b6aa7a
  candidate grids   2x1
  plausible ranges  t=180..330
  missing codes     none

Markers
  order and width  records  bytes framed
  big-2            0        0
  big-4            0        0
  big-8            0        0
  little-2         11       63
  little-4         0        0
  little-8         0        0

Number formats
  little-2-ieee32  rejected: no range holds record 7, with values 144..145
  little-2-ibm32   fits, and begins 256, 272
  little-2-ieee64  rejected: no record is the size of a grid
  little-2-ibm64   rejected: no record is the size of a grid

Interpretation little-2-ibm32/2x1/3+4
  byte order         little-endian
  markers            2 bytes
  numbers            32-bit IBM base-sixteen floating point
  header records     3
  records in a step  4
  steps              2
  bytes              44 marker + 16 data + 3 unexplained = 63

  variable       occurs     shape    missing  inexact  ranges  contents
  unexplained_1  once       3 bytes  -        -        -       "RUN"
  unexplained_2  once       0 bytes  -        -        -       2 empty records
  unexplained_4  each step  0 bytes  -        -        -       3 empty records
  t_7            each step  2x1      0        0        t       256..288

Only little-2-ibm32/2x1/3+4 fits.
