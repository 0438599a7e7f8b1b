# Reviews

## 2027-01-08, at f70c0c8

I found two bugs, both about time steps. I saw no panic and no lost byte, and under a file's true layout, no value that breaks the rules in NOTES.md.

Unless it says otherwise, each file below is `big-4-ieee32`, and is converted with `--grid 2 --range t=180..330 --range p=5e4..11e4`. A month is three records: the label `lab`, the temperatures 250, 290, and the pressures 90000, 100000.

### Bugs

**1. One lost record can still cost whole steps, with no warning.**

- Input: 120 months without record 36, which is the 12th month's pressure. The temperatures are 285, 290 in the first year, and 260, 290 after it. Add `--range sst=270..310`.
- Right answer: a warning and exit code 4, as the same file gets without the `sst` range. README.md says that two kinds of lost record bring no warning, and this is neither.
- What it did: `Only big-4-ieee32/2/35+3 fits.`, with exit code 0 and no warning. The time series have 108 steps, and the first year is 35 variables of the header.
- A second input: three months without record 6, and no extra range. It becomes one step, `0+8`, with exit code 0 and no warning. So do 120 months without records 150 and 210, as `0+358`. Of 1,000 random pairs of records lost from 120 months, 69 converted with exit code 0.

Each follows the written rules for groups and likely steps, so it's README.md's list of silent cases that they break. A description ruled out all of them.

**2. A multiple of the group is listed, so a sound file waits for a choice.** This one is minor.

- Input: 120 steps of a label and a temperature field, which is 285, 290 in the first four months of each year and 260, 290 in the others. The ranges are `t=180..330` and `sst=270..310`.
- Right answer: only `0+2` fits, since NOTES.md says "Multiples of a group aren't listed." It does allow rival groups where ranges overlap, so that sentence may be what's wrong.
- What it did: listed `0+2` and `0+24`, with exit code 3.

### For the owner to decide

These follow README.md or NOTES.md, but could hurt. I ran each one. The worst come first.

1. **One bad value can leave only the wrong format.** An `ibm32` field of 1, 100, 9999, with `--grid 3 --range rain=0..1000` and the code 9999 undeclared, converts as `ieee32` 9, 57, 668.234375, with exit code 0. A real 1001 has the same effect. Only the evidence's row for `ibm32` hints at it. Should a layout that was rejected so narrowly bring a warning?
2. **In a 32-bit file, a code hides a real value with no warning.** `--missing 99999.99` makes an `ibm32` pressure of 100000 missing, with exit code 0.
3. **Joined files get the wrong steps.** README.md's sample, joined to itself by `cat`, converts as two steps of ten records and not six of three, with exit code 0.
4. **Unlabeled neighbors are merged.** Twelve steps of two winds, or of a temperature and a field that's always all missing, are grouped as `0+1`, with no warning. A labeled opening field before twelve unlabeled ones becomes their first step.
5. **A lost whole step shifts the later times.** Ten months without the fourth match a description with a `time` line, and convert with exit code 0. Only the labels could show it.
6. **A field on a grid that wasn't given brings no warning.** It's kept as unexplained bytes, and the exit code is 0.
7. **A fill can hide a real value from a 32-bit reader.** `--fill -99.9` is accepted for an `ieee32` file with a real -99.9, which is written as -99.9000015258789. As 32-bit numbers, the two are equal.
8. **A source that's moved to the output's name during a conversion is replaced,** with exit code 0.
9. **The slow search is slow at 60,000 records.** 30,000 temperatures, a pressure and 30,005 missing fields took 38 seconds, and listed 59,995 interpretations.
10. **Times can repeat or overflow with no warning.** A first time of 1e17 and an interval of 1 gave three steps the same time, and 1e308 for both gave infinities.
11. **A run that fails can leave files.** With `--out` in a missing folder, the report is still written. SIGTERM left a hidden `.saving~` file of 264 MB, though the old output was intact.

### What else I tried

- 4,000 random small files with odd headers, empty records, padding, junk, several grids, fills, groups and descriptions. About half converted, and I checked the `big-4` ones cell by cell against the source.
- `sample` and then `identify`, with 21 sets of options in each of the 24 layouts.
- 28 spellings and extremes for each of `--fill` and `--missing`, extreme ranges, grids and groups, and descriptions with odd encodings, spaces and names.
- Each record of 120 months lost in turn, and each one doubled.
- Hard, symbolic and dangling links, pipes, odd file names, and files that were empty, cut short, in a tar file or already converted. The source was never changed.
- 25 kinds of file with about 120,000 records, each in under a second. 4.5 GB with `--fill` took 24 seconds, and 500 MB of zero padding took 6.

This machine has no NetCDF library, so I read the output with the project's own reader.

## 2027-01-08, at dec39b4

A second review of the same code, which looked where the first didn't. I found two more bugs. I saw no panic, no lost byte, and no wrongly converted number under a file's true layout. Files, options and months are as above, unless it says otherwise.

### Bugs

**1. A sound file's temperature, rain and cloud become one variable, called rain.**

- Input: 12 unlabeled months of three fields: the temperatures 250, 290, the rain 0, 20, and the cloud 0.1, 0.9. In the sixth and seventh months, the rain is 0, 0.5. The ranges are `t=180..330`, `rain=0..500` and `cloud=0..1`.
- Right answer: `0+3` is listed beside `0+1`, with exit code 3, as it is without the dry months. `--group 0+3` shows that it fits, and SPEC.md says that all interpretations that fit are listed.
- What it did: `Only big-4-ieee32/2/0+1 fits.`, with exit code 0 and no warning. There's one variable, `rain_1`, with 36 steps and values of 0..290. `--choose 0+3` is refused, and with a correct description, nothing fits.
- A label before every field doesn't help: that gives only `0+2`. With 365 unlabeled steps, each dry one time in ten, all of 200 random files converted with exit code 0, and none listed `0+3`.

This follows the search that NOTES.md describes. But README.md only warns of fields with the same range, such as two winds, and each of these has its own.

**2. A gap of zeros inside a file takes about a hundred times its size in memory.** This one is rarer, since the gap has to begin between records.

- Input: 100 months, 64 MiB of zero bytes, and 20 more months, as a run that's continued after a crash might leave.
- Right answer: readable evidence, in seconds and little memory, as the owner asked of the long list in a4d4d67. Without the last 20 months, it takes 0.6 seconds and 200 MB, and prints 1.4 KB.
- What it did: took 24 seconds and 6 GB, printed 604 MB, and wrote a report of 937 MB, beside a NetCDF file of 20 KB. The exit code was 4. Gaps of 8 and 32 MiB cost in proportion. I tried none that was larger.

### For the owner to decide

None of these breaks a rule in README.md or NOTES.md, but each could hurt. I ran each one. The worst come first.

1. **A sound file's early steps can become header, with no warning.** 40 months without a pressure and then 80 with one convert as `80+3`, with exit code 0. 24 months that end with their labels, from `TIME STEP 1` to `TIME STEP 24`, convert as `27+3`, since the label grows by a byte. A description rules both out, but `--group 0+3` gives the second only nine steps. Should a label's length be allowed to vary? With months' names as labels, 120 months become ten steps, `0+36`.
2. **A lost level puts later values on the wrong levels.** Take 12 unlabeled steps of three levels, which hold 290, 250 and 210, and lose record 5. With `--group 0+3`, a description matches, and the last step holds 250, 210 and 290. The only warning is `2 records after the last whole step`, as for a file that's just cut short.
3. **A file with one step can have different quantities merged.** A label, a temperature and a rain field, with bug 1's first two ranges, convert as two steps of `rain_2`, with exit code 0. README.md gives this limit only for levels.
4. **Integers pass for tiny real numbers.** A land mask of the 32-bit integers 1, 0, with `--range mask=0..1`, converts as 1.4e-45, 0, with exit code 0. So does a label of integers that's the size of a grid, if a range includes zero. Should a field with only such numbers bring a warning?
5. **A second `--choose` silently replaces the first.** On an `ibm32` field of 1, 100, 1001, with `--grid 3 --range rain=0..1000`, `--choose big-4-ibm32 --choose 3` converts as `ieee32`, with exit code 0. `--choose big-4-ibm32/3` is refused.
6. **Staggered grids with equally many cells can't be converted correctly.** With one wind on `3x2` and the other on `2x3`, each interpretation puts both on one grid, and a correct description rules them all out.
7. **Two conversions at once can leave one's report beside the other's NetCDF file.** With the same outputs and different sources, that happened in 117 of 200 tries, and both always ended with exit code 0.
8. **One new name for both `--out` and `--report` is refused only after the report is saved.** So `new.nc` is left holding text, with exit code 2.

### What else I tried

- 4,800 random files, 200 in each of the 24 layouts, with their layouts and groups given. Their 3.4 million cells were mostly arbitrary bits, including unnormalized IBM numbers, NaNs and infinities. They had fills, levels, rows as records, clashing names and 2-byte markers near their limit. A reader of my own checked each cell, count and offset, the list of bytes and each inexact line, and all were right. There's still no NetCDF library here.
- 26 long files with up to three million records, each in under four seconds. They had real calendars, rare overlaps, lost records, seasonal gaps and variables that begin late.
- One field of 2.2 GB, which converted, and one that would be 4.3 GB as doubles, which was refused. A record split by negative markers became unexplained bytes, with a warning.
- A limit on file size, which left the old output intact. Closed and full standard output, devices as outputs, and the source reached through standard input, `..` and a trailing slash. The source was never changed.
- Files that mix 32-bit and 64-bit fields, and grids on which one width looks like the other.
