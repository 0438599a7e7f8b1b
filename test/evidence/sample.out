Source a.dat
  bytes             153
  SHA-256           9f2ed1d90b18a3996bb1d77130c51aed67d62ac19c8e9bdc9001f689db600eb8
  candidate grids   4x2
  plausible ranges  t=180..330
  missing codes     -999

Markers
  order and width  records  bytes framed
  big-2            0        0
  big-4            5        153
  big-8            0        0
  little-2         0        0
  little-4         0        0
  little-8         0        0

Number formats
  big-4-ieee32  rejected: no range holds record 3, with values -190.4375..146.4375
  big-4-ibm32   fits, and begins 275, 289.14208984375, 295
  big-4-ieee64  rejected: no record is the size of a grid
  big-4-ibm64   rejected: no record is the size of a grid

Interpretation big-4-ibm32/4x2/1+2
  byte order         big-endian
  markers            4 bytes
  numbers            32-bit IBM base-sixteen floating point
  header records     1
  records in a step  2
  steps              2
  bytes              40 marker + 64 data + 49 unexplained = 153

  variable       occurs     shape     missing  inexact  ranges  contents
  unexplained_1  once       19 bytes  -        -        -       "SAMPLE MODEL OUTPUT"
  unexplained_2  each step  15 bytes  -        -        -       "STEP 0000000001"
  t_3            each step  4x2       2        0        t       255.6814727783203..295

Only big-4-ibm32/4x2/1+2 fits.
