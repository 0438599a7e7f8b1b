# Reviews

## 2027-01-08, at f70c0c8

I found two bugs, both about time steps. I saw no panic and no lost byte, and under a file's true layout, no value that breaks the rules in NOTES.md.

Unless it says otherwise, each file below is `big-4-ieee32`, and is converted with `--grid 2 --range t=180..330 --range p=5e4..11e4`. A month is three records: the label `lab`, the temperatures 250, 290, and the pressures 90000, 100000.

### Bugs

**1. One lost record can still cost whole steps, with no warning.**

- Input: 120 months without record 36, which is the 12th month's pressure. The temperatures are 285, 290 in the first year, and 260, 290 after it. Add `--range sst=270..310`.
- Right answer: a warning and exit code 4, as the same file gets without the `sst` range. README.md says that two kinds of lost record bring no warning, and this is neither.
- What it did: `Only big-4-ieee32/2/35+3 fits.`, with exit code 0 and no warning. The time series have 108 steps, and the first year is 35 variables of the header.
- A second input: three months without record 6, and no extra range. It becomes one step, `0+8`, with exit code 0 and no warning. So do 120 months without records 150 and 210, as `0+358`. Of 1,000 random pairs of records lost from 120 months, 69 converted with exit code 0.

Each follows the written rules for groups and likely steps, so it's README.md's list of silent cases that they break. A description ruled out all of them.

**2. A multiple of the group is listed, so a sound file waits for a choice.** This one is minor.

- Input: 120 steps of a label and a temperature field, which is 285, 290 in the first four months of each year and 260, 290 in the others. The ranges are `t=180..330` and `sst=270..310`.
- Right answer: only `0+2` fits, since NOTES.md says "Multiples of a group aren't listed." It does allow rival groups where ranges overlap, so that sentence may be what's wrong.
- What it did: listed `0+2` and `0+24`, with exit code 3.

### For the owner to decide

These follow README.md or NOTES.md, but could hurt. I ran each one. The worst come first.

1. **One bad value can leave only the wrong format.** An `ibm32` field of 1, 100, 9999, with `--grid 3 --range rain=0..1000` and the code 9999 undeclared, converts as `ieee32` 9, 57, 668.234375, with exit code 0. A real 1001 has the same effect. Only the evidence's row for `ibm32` hints at it. Should a layout that was rejected so narrowly bring a warning?
2. **In a 32-bit file, a code hides a real value with no warning.** `--missing 99999.99` makes an `ibm32` pressure of 100000 missing, with exit code 0.
3. **Joined files get the wrong steps.** README.md's sample, joined to itself by `cat`, converts as two steps of ten records and not six of three, with exit code 0.
4. **Unlabeled neighbors are merged.** Twelve steps of two winds, or of a temperature and a field that's always all missing, are grouped as `0+1`, with no warning. A labeled opening field before twelve unlabeled ones becomes their first step.
5. **A lost whole step shifts the later times.** Ten months without the fourth match a description with a `time` line, and convert with exit code 0. Only the labels could show it.
6. **A field on a grid that wasn't given brings no warning.** It's kept as unexplained bytes, and the exit code is 0.
7. **A fill can hide a real value from a 32-bit reader.** `--fill -99.9` is accepted for an `ieee32` file with a real -99.9, which is written as -99.9000015258789. As 32-bit numbers, the two are equal.
8. **A source that's moved to the output's name during a conversion is replaced,** with exit code 0.
9. **The slow search is slow at 60,000 records.** 30,000 temperatures, a pressure and 30,005 missing fields took 38 seconds, and listed 59,995 interpretations.
10. **Times can repeat or overflow with no warning.** A first time of 1e17 and an interval of 1 gave three steps the same time, and 1e308 for both gave infinities.
11. **A run that fails can leave files.** With `--out` in a missing folder, the report is still written. SIGTERM left a hidden `.saving~` file of 264 MB, though the old output was intact.

### What else I tried

- 4,000 random small files with odd headers, empty records, padding, junk, several grids, fills, groups and descriptions. About half converted, and I checked the `big-4` ones cell by cell against the source.
- `sample` and then `identify`, with 21 sets of options in each of the 24 layouts.
- 28 spellings and extremes for each of `--fill` and `--missing`, extreme ranges, grids and groups, and descriptions with odd encodings, spaces and names.
- Each record of 120 months lost in turn, and each one doubled.
- Hard, symbolic and dangling links, pipes, odd file names, and files that were empty, cut short, in a tar file or already converted. The source was never changed.
- 25 kinds of file with about 120,000 records, each in under a second. 4.5 GB with `--fill` took 24 seconds, and 500 MB of zero padding took 6.

This machine has no NetCDF library, so I read the output with the project's own reader.
