# oldmodel

oldmodel is for old climate model output whose layout nobody wrote down. You tell it which grids and values to expect. It works out how the file was written, finds its time steps, and rewrites it as NetCDF with a report of the evidence.

Each record of the file has to have a *marker*, which holds its length, before and after it. The program tries 24 *layouts*: `big` or `little` byte order, markers of `2`, `4` or `8` bytes, and `ieee32`, `ieee64` (binary), `ibm32` or `ibm64` (base-sixteen) numbers.

## Converting a file

Build the program with `stet release -o out/oldmodel`, and put out/ on your PATH. Then run this in an empty folder, with `sh` or `bash`. It makes up a small file, and converts it.

```sh
hints="--grid 4x2 --range temperature=180..330 --range pressure=5e4..11e4 --missing -999"
oldmodel sample old.dat --layout big-4-ibm32 $hints
oldmodel convert old.dat $hints --out new.nc --report new.txt
```

```text
Source old.dat
  bytes             336
  SHA-256           9e03a1fea67f0794d34aab17c467c1f6f38c5b7d78248a85986aa9c1c4f0f9bd
  candidate grids   4x2
  plausible ranges  temperature=180..330, pressure=50000..110000
  missing codes     -999

Markers
  order and width  records  bytes framed
  big-2            0        0
  big-4            10       336
  big-8            0        0
  little-2         0        0
  little-4         0        0
  little-8         0        0

Number formats
  big-4-ieee32  rejected: no range holds record 3, with values -190.4375..147.6875
  big-4-ibm32   fits, and begins 255, 297.42626953125, 315
  big-4-ieee64  rejected: no record is the size of a grid
  big-4-ibm64   rejected: no record is the size of a grid

Interpretation big-4-ibm32/4x2/1+3
  byte order         big-endian
  markers            4 bytes
  numbers            32-bit IBM base-sixteen floating point
  header records     1
  records in a step  3
  steps              3
  bytes              80 marker + 192 data + 64 unexplained = 336

  variable       occurs     shape     missing  inexact  ranges       contents
  unexplained_1  once       19 bytes  -        -        -            "SAMPLE MODEL OUTPUT"
  unexplained_2  each step  15 bytes  -        -        -            "STEP 0000000001"
  temperature_3  each step  4x2       3        0        temperature  197.04444885253906..315
  pressure_4     each step  4x2       3        0        pressure     56817.77734375..104000

Only big-4-ibm32/4x2/1+3 fits.
```

Read this evidence from the top.

- **Markers** shows that only big-endian markers of 4 bytes divide the file into records.
- **Number formats** shows that only `ibm32` gives plausible values. A record that's the size of a grid is a *field*, and each field has to lie within one of your ranges, apart from its missing cells.
- **Interpretation** is one way to read the whole file. Its name has the layout, the grids and the *group*. The group `1+3` means one header record, and then three records for each time step.
- **The table** lists the variables of new.nc. Fields become doubles, with NaN in missing cells. Other records, such as labels, are *unexplained*, and are copied as bytes. So are any bytes after the last record.

The report, new.txt, has the same evidence, the role of every source byte, and a line for each value that had to be rounded.

### When several interpretations fit

`identify` prints the evidence and writes nothing. Here it has a second grid with as many cells, and the file can't tell the two apart.

```sh
oldmodel identify old.dat $hints --grid 2x4 | tail -n 3
```

```text
2 interpretations fit, so conversion waits for a choice of one:
  --choose big-4-ibm32/4x2/1+3
  --choose big-4-ibm32/2x4/1+3
```

`convert` writes nothing until you add one of those options, or just `--choose 4x2`. Number formats and groups can be rivals too, as when spare records could be either a header or a step that was cut short. Every interpretation is named, but only the first ten and the chosen one are shown in full.

## Options and exit codes

| Option | Meaning |
|-|-|
| `--grid 96x48x19` | A candidate grid, with one to three sizes. The first varies fastest. Can be repeated. |
| `--range NAME=LOW..HIGH` | A quantity's plausible values. Can be repeated. |
| `--missing CODE` | A missing-value code, which may be `nan` or `inf`. Can be repeated. |
| `--choose NAME` | An interpretation's name, or enough of its parts to leave just one. |
| `--group 1+3` | The group, if you know it. This replaces the search for one. |
| `--describe FILE` | A description of the run, as below. |
| `--out FILE`, `--report FILE` | The two files that `convert` writes. They have to differ, and neither may be an input. |
| `--fill NUMBER` | A finite number for `convert` to write in missing cells, in place of NaN. It may be one of your codes. If a real value equals it, nothing is written. |

`oldmodel sample --help` lists the options for making up a file.

| Exit code | Meaning |
|-|-|
| 0 | The command succeeded. |
| 1 | Nothing fits, or your choice doesn't. |
| 2 | The command line, the description or the fill is bad, or a file can't be read or written. |
| 3 | Several interpretations fit, and you have to choose. |
| 4 | The file was converted, with a warning. |

## Describing a run

A description gives the converted file your names, units, coordinates and times. It also rules out each interpretation that disagrees with it. This goes on from the example above.

```sh
cat > run.txt <<END
axis, lon, degrees_east, 0 90 180 270
axis, lat, degrees_north, 45 -45
time, days since 1979-01-01, 360_day, 15, 30
step, tas, K, temperature, lon lat
step, ps, Pa, pressure, lon lat
END
oldmodel convert old.dat $hints --grid 2x4 --describe run.txt --out new.nc --report new.txt > evidence.txt
grep -A 2 Description evidence.txt
```

```text
Description run.txt
  big-4-ibm32/4x2/1+3  matches
  big-4-ibm32/2x4/1+3  ruled out: record 3 isn't on the axes of tas
```

Only one grid is left, so there's no need to choose, and new.nc has `tas(time, lat, lon)` and `ps(time, lat, lon)`.

| Line | Its other parts |
|-|-|
| `axis` | A name, units, and numbers that strictly rise or strictly fall. |
| `time` | Units, a calendar, the first step's time and a positive interval. There's at most one such line. |
| `once`, `step` | A variable's name, its units, a `--range` name, and one to three different axes from earlier lines, fastest first. |

In order, `once` variables take the header's fields, and `step` variables take each whole step's. Unexplained records are passed over. A variable takes the next field if that field's grid is the lengths of its axes. If the grid lacks just the last axis, it takes one such field for each value of that axis, as its levels. Its range has to hold each field, and no field may be left out.

## Warnings

Warnings appear in the evidence, the report and the NetCDF file's `warnings` attribute, and `convert` also prints them to standard error. They come in this order.

| Warning | What it means | What to do |
|-|-|-|
| `the header has a likely step at record 2` | Part of the header looks like a time step. A lost record turns the steps before it into header. | Look for a lost record, and repair a copy of the file. If the group is wrong, give `--group`. |
| `1 record after the last whole step` | The last step was cut short, or the steps stop repeating. These records become variables of their own. | Check that the number of steps is what you expect. If it isn't, look for damage or give `--group`. |
| `4 bytes after the last whole record` | The markers stop agreeing, or the file is padded. The rest is kept in `unexplained_tail`. | If it's more than padding, look for a better copy of the file. |
| `14 values that can't be converted exactly` | An `ibm64` number can have more digits than a double, so it was rounded. | Keep the report, which has each one's original bits. |
| `100000 is kept as a value, but may be the code 99999.99` | A 64-bit file has a whole number that's plausible, but is also your code's 32-bit form. | If it's a code, declare it too with `--missing`. |
| `big-4-ibm32 would fit if 9999 were missing` | Just one number rejected that layout, so the one that fits may be wrong. | If it's a code, declare it. If it's real, widen a range. |
| `mask_1 may hold integers` | The variable's values are all smaller in size than 1e-37, and aren't all zero. That's how integers look as floating point. | Don't rely on that variable, since integers aren't decoded. |

## Known limits

**Steps can be grouped wrongly, with no warning.** Check the table of variables, and give `--group` if it's wrong. This can happen when:

- Unlabeled fields have the same size and range, as two winds or levels do, or one is always all missing. They look like successive steps of one quantity, even with a description.
- Ranges overlap, so that each range that holds one quantity holds its neighbors too.
- Opening fields look like a whole step, or like part of one in a file that's also cut short.
- A labeled opening field comes before steps that begin with no label.
- The file has just one step, was joined from several files, gains a variable partway, or has labels whose length varies.

**A lost record can go unnoticed.** For example, 120 months of a label and two fields become two steps of 179 records if the 61st label is lost, and convert with exit code 0. A description catches that. It doesn't catch a whole lost step, which shifts the later times, or a lost level among unlabeled levels.

**The result is only as good as your hints.**

- Two different undeclared codes can reject the true format and leave a wrong one, with no warning.
- A real value that equals a code's stored form is taken for the code, unless it's kept with the warning above.
- A field on a grid that you didn't give is unexplained, with no warning. Two grids with equally many cells can't both be used in one file.
- A fill is compared with real values as a double. If your programs read 32-bit numbers, choose one that's far from your values.

**Large files take time and memory.**

- The source is held in memory, and so is one step of one variable, as doubles. Converting 1 GB of large fields took about 7 seconds and 1 GB, or 11 seconds and 3 GB as a single step of one variable. A fill or a search for a kept number adds up to 3 seconds.
- Each record takes memory in each layout that fits, even if it's empty. A gap of 64 MiB of zeros took up to 4 seconds and 1.1 GB.
- If much of a file is missing fields, or lies in several ranges, the search for groups can take quadratic time and list thousands. 6,000 such records took under a second. `--group` skips the search.
- A report that lists rounded values can be several times the size of the source.
- NetCDF can't hold 4 GiB of one variable for one step, or 2 GiB of unexplained bytes in one piece, so those are refused.

**An interrupted conversion can leave files.** One that fails may leave a new report beside an older NetCDF file, and one that's killed can leave a hidden file whose name ends in `.saving~`. Nothing guards against two different conversions to the same outputs at once, or against another program moving the source to an output's name during a conversion.

## What's proved, and what's only tested

The numbers are those of the rules in NOTES.md, which also has the finer rules. The proofs cover runs that don't panic or run out of memory. Whatever the rule, it's only tested that your options are read correctly, and that `convert` does write both files when nothing is wrong.

| Rule | Proved | Only tested |
|-|-|-|
| 1. Records | Each record has its length in both markers, and the records follow one another from the start of the file. None is overlooked before the markers disagree, apart from empty ones at the end. | Which of those empty ones are padding. |
| 1. Layouts | A layout fits exactly when it has a field, and one range holds each field's values that aren't missing. | Widening a range to allow for how its ends are stored, and comparing a size with a grid or a value with a range. |
| 2. Listing | All 24 layouts are tried. Each one that fits is listed with every choice of grids and every group that was found, whatever joined steps are added. Every step has records of the same sizes, in the same order. | Finding the choices of grids, the groups and the joined steps, and printing the list. |
| 2. Choosing | `convert` saves nothing until your description and your choice leave exactly one interpretation. That one is converted and reported, and it fits the file that was read. `identify` never saves anything. | Which names a choice matches, and the exit codes. |
| 3. Bytes | The list of bytes covers the source with no gaps or overlaps, and its totals add up. A byte is called a marker just when it's in a marker, and data just when it's in a field. | Printing that list. |
| 4. Codes | A cell is missing just when it holds a stored form of one of your codes, unless that's a 32-bit form in a 64-bit file and could be real. Each such kept number in the fields that are searched is found. A plausible value never becomes NaN. | Turning the code that you typed into stored numbers, and whether a number could be real. That every field is searched, and that just the kept numbers bring warnings. |
| 4. Fills | `convert` saves nothing if a real value equals the fill. Otherwise, a cell equals the fill just when it's missing. | That any other fill is accepted. |
| 5. Numbers | Each cell is read from its own bytes. An `ieee64` number keeps its bits, unless it's a NaN, and an `ibm32` number keeps its value. An `ibm64` number becomes the nearest double, and is called exact just when it is. | That `ieee32` numbers keep their values. |
| 5. Places | Each record that isn't empty goes to the variable for its position, at its own step, and each cell keeps its place. Each variable's steps are passed on for writing once, in NetCDF's order. | The NetCDF encoding and its writing, and keeping the bytes after the last record. Each variable's size is checked on every run. |
| 5. Report | A line is made for each rounded value, with its variable, step and cell. The report is saved before the NetCDF file is begun. | The report's text, and that those lines reach it. |
| 6. Files | `convert` saves a file only after the system has said that it isn't the source or the description. Only Stet's calls for saving a whole file are used, and `sample` uses the one that never replaces a file. | That the system sees through links, and that a crash or a failing disk leaves the converted file whole or absent. |
| 7. Described values | Each described variable has your name, and its levels are the fields that rule 8's match gave it, in order. Its values for a step are those levels' cells, one level after another. None of those fields is also under a name that the program made. The proofs of rules 3 to 5 hold with any description. | That no variable is listed twice, and that names differ. Dimensions, units, coordinates, times and the rows of the evidence. |
| 8. Matching | What's converted matches your description. In order, its variables take each field of the header and the first step once, on their own axes. Their ranges hold the lowest and highest values that were measured in every whole step. | Reading the description, and that the measurements are the fields' own. That a file which agrees isn't ruled out, and the reason that's given. |
| 9. Missing cells | Each variable that's made from fields has a `_FillValue`, which its missing cells hold. That's your fill, or else NaN. It has an equal `missing_value` just when there's a fill. No other variable has either. | Writing those attributes to the file. |
| 10. One bad number | For a layout that your ranges reject, a number is found just when making one number missing would let it fit, with some value left, and the one that's found does that. Each is among every interpretation's warnings. | That it's the lowest, that no other layout is warned of, and the wording and printing of warnings. |
| Likely steps | The search of a header gives the earliest stretch whose records are all like the step's, if there is one. | Which records it's given, what counts as alike, and the warning. |

The remaining warnings, and the rows that empty records share, are only tested.

Run the proofs with `stet prove --thorough`, and the tests with `stet test --thorough --scripts`.

- Each module's tests are beside it in src/. They compare the searches for groups, joined steps, likely steps and bad numbers, and the matching of descriptions, with plain, slow versions.
- src/main.tests and src/end_to_end/ run the whole program on a simulated machine, with links, crashes and failing disks.
- test/round_trip.py converts random files in all 24 layouts, and checks each value and byte with exact fractions. It has its own NetCDF reader: the files haven't been opened with the NetCDF library.
- The other scripts in test/ run large files, and the examples on this page.
