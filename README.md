# oldmodel

Works out the byte order, record markers and number format of an unlabeled climate model file, finds its time steps, and rewrites it as NetCDF with a report of the evidence.

It tries 24 layouts: `big` or `little` byte order; markers of `2`, `4` or `8` bytes; and `ieee32`, `ieee64` (binary), `ibm32` or `ibm64` (base-sixteen) numbers.

## Running it

Build it with `stet release -o out/oldmodel`, and put out/ on your PATH.

    # Make up a file to try it on.
    hints="--grid 96x48 --range temperature=180..330 --range pressure=5e4..11e4 --missing -999"
    oldmodel sample old.dat --layout big-4-ibm32 $hints

    # Print the evidence. It ends with "Only big-4-ibm32/96x48/1+3 fits."
    oldmodel identify old.dat $hints

    # Write the NetCDF file and the report.
    oldmodel convert old.dat $hints --out new.nc --report new.txt

    # Two grids fit, so this lists both and writes nothing, until you choose.
    oldmodel convert old.dat $hints --grid 48x96 --out new.nc --report new.txt
    oldmodel convert old.dat $hints --grid 48x96 --out new.nc --report new.txt --choose 96x48

An interpretation's name has its layout, its grids and its group. The group `1+3` means one header record, and then three records for each time step. Every interpretation that fits is named, but only the first ten and the chosen one are shown in full. To see another, give it to `identify` with `--choose`.

When the repeating records aren't a whole number of steps, the spare ones may be a last step that was cut short, or more header, such as a land mask. Both readings are listed, the shorter header first, and you choose. The second is left out only when its steps would begin with a field and the first's begin with a record that isn't one, such as a label. Groups in which equally many records repeat are all listed too, and fields that are all missing count as repeats.

A wide range, such as rain's, can hold several quantities and make them look like steps of one. So when a range holds a field in a found group's whole steps, but no variable of those steps, they're joined two at a time, then three, and so on, while that gives two whole steps. The first joining in which that range holds a variable is listed too. If steps are left over, it's also listed with that many more in the header. Fields and variables that are all missing don't count here. A layout's joinings follow its other groups, by step length and then header, and aren't joined again. Overlapping ranges can still merge quantities, as when each range that holds one of their fields holds them all.

Opening fields that look like a whole step, or like part of one in a file that's also cut short, can be grouped wrongly. So can a labeled opening field before steps that begin with no label, and the levels of a file that has just one step, which aren't offered as a single step. Without labels, a field that's always all missing can be taken for more steps of its neighbor. `--group` is the remedy. It also skips the search, whose time can grow with the square of the file, and which can list thousands of groups, if much of a file is missing fields or lies in several ranges. 6,000 such records took under a second.

A record that's lost early in a file turns the steps before it into header. So there's a warning, as in `the header has a likely step at record 2`, when the header has a stretch as long as a step in which each record has the size of the step's record at that position, and each field is all missing or is held by exactly the ranges that hold that position's variable. It gives the earliest such stretch, comes before the other warnings, and comes with `--group` too.

A lost record that leaves no such stretch can bring no warning. For example, take 120 months of a label and two fields. Without the first month's last field, the rest of that month becomes a header. Without the 61st month's label, the file becomes two steps of 179 records. Both convert with exit code 0, but a description catches both. They're only examples: other losses can be silent too, as when ranges overlap, the file is short, or several records are lost.

A stored 0.2 may be just below 0.2. So under each layout, even a 64-bit one, a range's low end moves down, and its high end up, to the nearest 32-bit number of that layout's kind, binary or base-sixteen. An end stays if it's already such a number, or is too large or too small for one. The widened range counts for fitting, grouping and naming, but ranges are shown as you gave them.

A 64-bit file may hold a code's 32-bit form, such as that of -99.9, and that's missing too. But a number that matches only in that way is kept as a real value if it's a whole number of up to nine digits, and some range holds it. Each such number in the fields brings one warning, as in `100000 is kept as a value, but may be the code 99999.99`, which names the first code that it matches. These come lowest number first, after any about the header, left-overs or rounding. Declare the number too, if it's a code. Apart from that, a real value that equals a code's stored form is taken for the code.

One undeclared code can reject a file's true format, and leave a wrong one. So the next warnings name each layout that your ranges reject, if it would fit, with some value left, were just one more number missing wherever it occurs: `big-4-ibm32 would fit if 9999 were missing`. That's the lowest such number, and NaN counts as one. Groups and descriptions play no part. Every interpretation has these warnings, in the evidence's order of layouts. The layout stays rejected until you declare the code or widen a range. Two different bad numbers can still leave only the wrong format, with no warning.

Integers pass for tiny numbers, as a 32-bit 1 does for 1.4e-45. So the last warnings, such as `mask_1 may hold integers`, name each variable whose values are all smaller in size than 1e-37, and aren't all zero. Missing cells don't count. The names and their order are the evidence's. The values are still converted as floating point.

| Option | Meaning |
|-|-|
| `--grid 96x48x19` | A candidate grid, with one to three sizes. The first varies fastest. Can be repeated. |
| `--range NAME=LOW..HIGH` | A quantity's plausible values. Every field has to lie within some range. Can be repeated. |
| `--missing CODE` | A missing-value code, which may be `nan` or `inf`. Can be repeated. |
| `--choose NAME` | An interpretation's name, or enough of its parts to leave just one. |
| `--group 1+3` | The group, if you know it. Without labels between steps, fields with the same size and range, such as two winds, look like successive steps of one. |
| `--describe FILE` | The run's names, units, levels, coordinates and times. See below. |
| `--fill NUMBER` | For `convert` only: a finite number to write in missing cells, in place of NaN. See below. |

An option that takes one value, and is given twice, is a bad command line, even if the values are the same. In `sample`, that includes `--grid` and `--missing`.

Each field becomes a variable of doubles, or a level of one, with NaN as its `_FillValue` unless you give `--fill`. Records that aren't on a grid, such as labels, and any bytes after the last record, are unexplained, and are copied into byte variables. Consecutive empty records, as in a gap of zeros, share the first one's row in the evidence, if they're all `once` or all `each step`. Its contents are their count, as in `8,388,608 empty records`. In the report's list of bytes, the markers of any consecutive empty records are one line. The report has the evidence, the role of every source byte, and a line for each value that had to be rounded. Only `ibm64` has such values, and then the report can be several times the size of the source.

| Exit code | Meaning |
|-|-|
| 0 | Done. |
| 1 | Nothing fits, or the choice doesn't. |
| 2 | A bad command line or description, a fill that can't be used, or a file that can't be read or written. |
| 3 | Several interpretations fit, and one has to be chosen. |
| 4 | Converted, but with a warning: the header has a likely step, records or bytes follow the last whole step, values were rounded, a number that's kept may be a code, one number rejected another layout, or a variable may hold integers. |

The source is held in memory. Converting 1 GB of large fields took about 7 seconds and 1 GB, and up to 3 seconds more to look for a kept number. Each record also takes memory, even an empty one, in each layout that fits. With 4-byte markers and one such layout, a gap of 64 MiB of zeros took 2 seconds and 0.7 GB, or 4 seconds and 1.1 GB at the start of the file. A conversion that fails may leave a new report, and one that's killed can leave a hidden file beside its output, with a name that ends in `.saving~`.

## A number in missing cells

With `--fill 1e20` or `--fill -999`, each missing cell holds the nearest double to that number, whichever code it came from. Each variable that's made from fields has that double as its `_FillValue` and its `missing_value`. Axes, times and unexplained bytes have neither. `missing_count`, `actual_range`, the evidence and the report don't change.

The fill may be one of your codes, and may lie in a range. But if a real value would be written as the same number, your programs would take it for a missing one. Then nothing is written, and `convert` ends with exit code 2 and a message such as `--fill 0 can't be used, since it's a real value in ice_3`. They're compared as doubles, so if your programs read 32-bit numbers, choose a fill that's far from your values. The check reads every cell once more, which made converting 1 GB about a third slower.

## Describing a run

Give `identify` or `convert` a file like this one, with `--describe run.txt`:

    axis, lon, degrees_east, 0 120 240
    axis, lat, degrees_north, 45 -45
    axis, plev, hPa, 850 500
    time, days since 1979-01-01, 360_day, 15, 30
    once, orog, m, height, lon lat
    step, ta, K, temperature, lon lat plev

| Line | Its other parts |
|-|-|
| `axis` | A name, units, and finite numbers that strictly rise or strictly fall. |
| `time` | Units, a calendar, the first step's time and a positive interval, both finite. There's at most one such line. |
| `once`, `step` | A variable's name, its units, a `--range` name, and one to three different axes from earlier lines, fastest first. |

Parts are trimmed, and none is empty. Blank lines, and those that begin with `#`, are skipped. A name is a letter and then letters, digits or `_`. Names all differ, and aren't `time` or `step`. Anything else ends with exit code 2, no evidence, and the number of the first bad line. Neither output may be this file.

In order, `once` variables take the header's fields, and `step` variables take each whole step's. Unexplained records are passed over. If the next field's grid is the lengths of a variable's axes, it takes that field. If it's the lengths of all but the last, it takes one field on that grid for each value of the last, as its levels. The variable's range, widened as usual, has to hold each field.

The evidence gains a section, with a row for each interpretation that would fit without the description. It says `matches`, or gives the first trouble in file order, grid before range. One that's ruled out no longer fits, and can't be chosen.

    ruled out: record 5 isn't on the axes of ta
    ruled out: record 5 is outside the range of ta
    ruled out: record 5 isn't described
    ruled out: no field is left for ta

The warnings and the search for groups don't change. So if unlabeled levels are taken for successive steps, no field is left for their variable, and you need `--group` too.

A described variable has one row in the evidence, which covers all its levels, and the report counts its cells on through the levels. In the converted file it has your name and `units`, and your axes in reverse, as in `ta(time, plev, lat, lon)`. Each axis in use becomes a variable of doubles, with `units`. With a `time` line, the dimension `step` becomes `time`, and a variable `time`, with `units` and `calendar`, holds first + step × interval. Units and calendars are copied unchecked.

Unexplained records, and all that follows the last whole step, are kept as they are without a description, and aren't checked against it. A name that the program makes for a variable or a dimension gains `_` until it's unique, if it's one of yours.

One step of a variable is held in memory as doubles, with all its levels. 1 GB of nine-level steps took 7 seconds and 1 GB, and the same file as a single step of one variable took 11 seconds and 3 GB.

## What's proved, and where each proof stops

The numbers are those of the rules in NOTES.md.

Two things are only tested, whatever the rule. One is that your command and its options are read and passed on correctly. The other is that `convert` does write both files when nothing is wrong.

| Rule | Proved | Only tested |
|-|-|-|
| 1. Records | Each record has its own length in both markers, and the records follow one another from the start of the file. None is overlooked before the markers disagree, apart from empty ones at the end. | Which of those empty ones are kept, and which are padding. |
| 1. Layouts | A layout fits exactly when some record is the size of a grid, and in each such record, one widened range holds all of the values that aren't missing. | Widening the ranges, and comparing a size with a grid or a value with a range. |
| 2. Listing | All 24 layouts are tried before a conversion. Each one that fits is listed with every choice of grids and every group that was found. Every step of a group has records of the same sizes, in the same order. | Finding the choices of grids and the groups, including both readings of spare records. Printing the list, and which interpretations it shows in full. |
| 2. Joinings | Each group that the search finds is listed, whatever joinings are added. | Finding the joinings, and their order. |
| 2. Choosing | An interpretation is settled on exactly when it's the only listed one that the description and the choice leave. `convert` saves nothing until then, and `identify` never saves anything. That interpretation is the one that's converted, and whose bytes and rounded values are listed. It fits the file that was read. | Which names a choice matches, and the exit codes. |
| 3. Bytes | The report's list of bytes covers the whole source, with no gaps or overlaps, and its three totals add up to the source's size. A byte is called a marker just when it's in a marker, and data just when it's in a record that's the size of a grid. | Printing that list. |
| 4. Codes | A cell is missing just when it holds one of your codes, in a stored form that NOTES.md gives for the format. The exception is a code's 32-bit form in a 64-bit file, which is kept if it could be a real value. A missing cell becomes your fill, or NaN if there's none. A plausible value never becomes NaN. | Turning the code that you typed into IEEE and IBM numbers. Whether a number could be real: that it's whole, has up to nine digits and is in a range. |
| 4. Kept numbers | In the fields that are searched, each kept number that may be a code is found. | That all of your file's fields are searched, and that each number found brings a warning. That no others are found, their order and their codes. |
| 4. Fills | `convert` saves nothing if a real value equals the fill. Otherwise, a cell equals the fill just when it's missing. | That any other fill is accepted, and the message and exit code. |
| 5. Numbers | Each cell is read from its own bytes. An `ieee64` number keeps its bits, unless it's a NaN, and an `ibm32` number keeps its value. An `ibm64` number becomes the nearest double, and is called exact just when that's the same number. | That `ieee32` numbers keep their values, since the processor widens them. |
| 5. Places | Each record that isn't empty goes to the variable or level for its position in the group, at its own step, or to one of its own if it's outside the steps. Each cell keeps its place. Each variable's values are passed on for writing once for each of its steps, in NetCDF's order. | The NetCDF encoding: names, shapes, attributes, offsets, padding, and passing the bytes to the file. Keeping the bytes after the last record. |
| 5. Report | A line is made for each rounded value, with its variable, step and cell. The report is saved before the NetCDF file is begun. | The text of those lines, that they reach the file, and the rest of the report. |
| 6. Files | `convert` saves a file only after the system has said that it isn't the source or the description. Files are only ever saved whole, by Stet's library, and `sample` uses the save that never replaces one. | That the system's answer sees through hard and symbolic links. That a crash or a failing disk leaves the converted file whole or absent. |
| 7. Described values | Given a list of which fields each described variable took, each variable on it has your name, and those fields as its levels, in order. Its values for a step are those levels' cells at that step, one level after another. None of those fields is also under a name that the program made. | That this list is the one from rule 8's match, and so has all of your variables, each with its own fields. That no variable is listed twice, and that all names differ. Its dimensions, its attributes apart from rule 9's, and its row in the evidence. The coordinates and the times. |
| 7. No changes | The proofs of rules 3, 4 and 5 hold with any description. | What's only tested for those rules. |
| 8. Matching | If a description is given, what's converted matches it. In order, its variables take each field of the header and of the first step once, on their own axes. Each one's widened range holds the lowest and highest values that were measured for its fields, in every whole step. | Reading the description, and that those measurements are the fields' own. That a file which agrees isn't ruled out, that the trouble is the first one, and printing it. |
| 9. Missing cells | Each variable that's made from fields has a `_FillValue`, which is what its missing cells hold: NaN without `--fill`. It has a `missing_value`, of the same double, just when there's a fill. No other variable has either. | Writing those attributes to the file. |
| 10. One bad number | For a layout that your ranges reject, a number is found just when one more missing number would make it fit, with some value left, and the one that's found does that. Each is in every interpretation's list of warnings. | That the number is the lowest, and that no other layout is warned of. The warnings' words and order, and that they're shown and saved. |
| Likely steps | The search of a header gives the earliest stretch whose records are all like the step's, and gives none only if there's none. | Which records and variables it's given, whether a record is like a variable, and the warning. |

The proofs cover runs that don't panic or run out of memory. That each variable's data has the size that the NetCDF header declares is checked on every run. Nothing guards against another program moving the source to an output's name during a conversion.

## How the rest is tested

- The search for groups is compared with a plain one, which tries every stretch of records with every period. That's done on all small files of several kinds, and on longer random ones. Its speed is tested on long files with a stray record, or with a stretch of missing fields that the steps go on through. test/long_list.py runs the kind on which it's quadratic, at 6,000 records.
- test/round_trip.py converts files in all 24 layouts, and checks each value, each byte's role and each reported line against exact fractions. They have fields in the header, cut-short steps, two grids, three axes, the numbers around codes such as 1e20, codes near whole numbers with their warnings, and the numbers that are stored for a range's ends. Some have random descriptions, with levels, times and names that clash with the program's. A quarter are converted again with a fill that's zero, a code, a real value or the double beside one. Its NetCDF reader is our own: the files haven't been opened with the NetCDF library.
- Joining steps is compared with a plain version too, on all small files of several kinds and on longer random ones.
- The warning about a layout that one number rejects is compared with plain versions that try every number, on drawn files and in the round trip.
- The warning about integers is checked on drawn variables in every layout, with the numbers on both sides of 1e-37. Each option is given twice in each command.
- A range's ends are drawn between 32-bit numbers in every layout. The warning about a header is compared with a plain version, under every short group of random files.
- The rows that empty records share are checked on all small files under every group, and their lines on drawn ones. test/gap.py runs 64 MiB of zeros at four places in a file. Its memory was measured by hand.
- Matching a description is compared with a plain version, on all short headers and steps of several kinds.
- Links, crashes and failing disks are tried on a simulated machine.
