Source a.dat
  bytes             111
  SHA-256           6552f74b1c49fd2186d0bc490481230a9977625217303d813139852626c371d3
  candidate grids   2
  plausible ranges  v=0..10000000
  missing codes     99999.99

Markers
  order and width  records  bytes framed
  big-2            0        0
  big-4            5        107
  big-8            0        0
  little-2         0        0
  little-4         0        0
  little-8         0        0

Number formats
  big-4-ieee32  rejected: no record is the size of a grid
  big-4-ibm32   rejected: no record is the size of a grid
  big-4-ieee64  rejected: no range holds record 2, with values 524288.0000000001..7.378697629483821e+24
  big-4-ibm64   fits, and begins 1.1985091468012028e-94, 0

Interpretation big-4-ibm64/2/2+1
  byte order         big-endian
  markers            4 bytes
  numbers            64-bit IBM base-sixteen floating point
  header records     2
  records in a step  1
  steps              2
  bytes              40 marker + 64 data + 7 unexplained = 111
  warning            the header has a likely step at record 1
  warning            1 record after the last whole step
  warning            4 bytes after the last whole record
  warning            1 value that can't be converted exactly
  warning            100000 is kept as a value, but may be the code 99999.99
  warning            big-4-ieee64 would fit if 7.378697629483821e+24 were missing
  warning            v_1 may hold integers

  variable       occurs     shape    missing  inexact  ranges  contents
  v_1            once       2        0        0        v       0..1.1985091468012028e-94
  v_2            once       2        0        1        v       2..100000
  v_3            each step  2        0        0        v       1..4
  unexplained_5  once       3 bytes  -        -        -       "END"

Only big-4-ibm64/2/2+1 fits.
