Source a.dat
  bytes             257
  SHA-256           fb7093f692094ee5b7fe6d2dbbdf0622cf5bd29bf70f59860bcaac7c6c8a87e8
  candidate grids   4x2
  plausible ranges  t=180..330
  missing codes     -999

Markers
  order and width  records  bytes framed
  big-2            0        0
  big-4            0        0
  big-8            0        0
  little-2         0        0
  little-4         0        0
  little-8         5        257

Number formats
  little-8-ieee32  rejected: no record is the size of a grid
  little-8-ibm32   rejected: no record is the size of a grid
  little-8-ieee64  rejected: no range holds record 3, with values -8567394603630592..52776558133248.01
  little-8-ibm64   fits, and begins 200, 200, 200

Interpretation little-8-ibm64/4x2/1+2
  byte order         little-endian
  markers            8 bytes
  numbers            64-bit IBM base-sixteen floating point
  header records     1
  records in a step  2
  steps              2
  bytes              80 marker + 128 data + 49 unexplained = 257
  warning            14 values that can't be converted exactly

  variable       occurs     shape     missing  inexact  ranges  contents
  unexplained_1  once       19 bytes  -        -        -       "SAMPLE MODEL OUTPUT"
  unexplained_2  each step  15 bytes  -        -        -       "STEP 0000000001"
  t_3            each step  4x2       2        14       t       200..200

Only little-8-ibm64/4x2/1+2 fits.
