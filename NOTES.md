# Notes

## Rules that must always hold

1. An interpretation fits only if the markers agree, and every value on my grids is missing or plausible. A layout is never rejected just because its format couldn't store a range's end exactly.
2. When more than one interpretation fits, I see the name of each, and nothing is converted until I choose. That includes both readings of spare records that, by the rule below, could be a header or a cut-short step. Joining steps only adds interpretations, and changes none of the others. I see all the evidence for the one that's converted.
3. Every byte of my file is accounted for exactly once, as a marker, data or unexplained.
4. A value that I declared missing stays missing, and no real value becomes missing. Where a code's stored form could be either, the rules below say which it is, and a number that's kept although it may be my code always brings a warning.
5. Every other value is converted exactly, or else it's in the report.
6. My source file and my description are never changed, and I never get half of a converted file.
7. Each value of a described field appears exactly once, under my name for it, at its own step, level and cell. A description never changes a value, or a byte's role.
8. A file that disagrees with my description is never converted, and I see why.
9. Every missing cell holds its variable's `_FillValue`, which is NaN without `--fill`.
10. A layout that's rejected over just one number always brings a warning, in every interpretation.

## Other rules

### Records and layouts

- A file has one byte order, for its markers and its numbers, and one number format.
- Records are read from the first byte until two markers disagree. All that follows is unexplained, even if it has good records. So are empty records at the end, which are usually padding. But the last record that isn't empty keeps as many as follow an earlier record of its size, since each step may end with some.
- A layout needs at least one field to fit, and a file may use several grids.
- One implausible value rejects a layout, and `--choose` can't override that.
- An inexact value is rounded to the nearest double, and the range is tested on that double.
- A range's end is read as the nearest double, and then widened. Under each layout, even a 64-bit one, the low end moves down and the high end up, to the nearest 32-bit number of that layout's kind, binary or base-sixteen. The widened range counts wherever a range has to hold something, but ranges are shown as they were given.
- An end stays if it's already such a number, or is too large or too small for one. That's when storing it would overflow or underflow, or it would move to zero or past the largest one. IBM numbers underflow below 16^-65.

### Codes and fills

- A code that a format can't hold exactly matches the nearest IEEE number, or the IBM number on either side. It also matches what a program that held it as a double would have stored, which is what `sample` writes. A code that's too large or too small for a double is refused.
- In a 64-bit format, a code also matches its 32-bit form. A number that matches only in that way is kept as a real value if it's a whole number of up to nine digits, and some range holds it.
- A kept number is judged like any other value. So a layout is rejected if one range holds that number, but only another holds the rest of its field.
- A fill is read as the nearest double. One that's too large is refused, and one that's too small is read as zero, with its sign.
- All codes become the same fill. It doesn't change `missing_count`, `actual_range`, the evidence or the report.
- A fill is refused if any cell that isn't missing would be written as an equal double, under the interpretation that's converted. That includes a rounded value, a kept number, and a cell of a variable with none missing. 0 equals -0. Axes, times and unexplained bytes don't count, and nor does lying in a range. The message names the first variable that has such a cell.

### Groups

- The repeating group is the one in which the most records repeat an earlier one, by size and range. It needs two whole steps and more than half of the fields. If there's none, the file is one step. Groups in which equally many records repeat are all listed.
- The records at one position in a group have one size, and one range holds them all. A field that's all missing is in every range, so it counts as a repeat. The search is made a second time, with fields alike only if the very same ranges hold them, or one is all missing.
- The search leaves out a multiple that repeats in the same way as its group, but where ranges overlap, one may still be listed.
- When the repeating records aren't a whole number of steps, the spare ones may be a last step that was cut short, or more header. Both readings are listed, the shorter header first. The second is left out only when its steps would begin with a field and the first's begin with a record that isn't one.
- A wide range can make several quantities look like steps of one. So when a range holds a field in a found group's whole steps, but no variable of those steps, they're joined two at a time, then three, and so on, while that gives two whole steps. The first joining in which that range holds a variable is listed too. If steps are left over, it's also listed with that many more in the header. The header's variables don't count here, and nor do fields and variables that are all missing.
- A joining is judged on the found group's whole steps. Once it's listed, it's followed as far as it goes, as with `--group`. A layout's joinings follow its other groups, by step length and then header, and aren't joined again.

### Warnings

- A likely step is a stretch of the header, as long as a step, in which each record has the size of the step's record at that position, and each field is all missing or is held by exactly the ranges that hold that position's variable in every step. If the variable is all missing, that's every range. The warning gives the earliest such stretch, and comes with `--group` too.
- Each kept number in the fields brings one warning, lowest first, which names the first code that it matches.
- For rule 10, the layout has to fit, with some value left, once one more number is missing wherever it occurs. Groups and descriptions play no part. The warnings follow the evidence's order of layouts, and each names the lowest such number, by its nearest double. If nothing fits, there's no interpretation to have them.
- There, NaN counts as a number, and 0 and -0 are one. Two `ibm64` numbers are two even if they round to the same double.
- For the warning about integers, missing cells don't count. The variables' names and order are the evidence's.

### Descriptions

- A description is UTF-8, and may have a byte-order mark and CR LF. Blank lines are skipped, and so are comments, which begin with `#`, and may be indented or in any encoding.
- Parts are trimmed, and none is empty. A name is a letter and then letters, digits or `_`. Names all differ, and aren't `time` or `step`. Units and calendars are copied unchecked.
- Its numbers are read as the nearest doubles, which have to be finite, and on an axis, rise or fall. A step's time is first + step × interval, in doubles, with no warning if it rounds or overflows.
- A bad description brings no evidence, and the message has the number of its first bad line, counting from 1 and including those that are skipped.
- If several ranges have the name that a variable gives, each of its fields has to lie in one of them.
- A grid has to have just the axes' lengths, so `2x1` isn't the grid of one axis of length 2. A variable with one axis never has levels.
- The evidence has a row for each interpretation that would fit without the description, or only a heading if there's none. A row that's ruled out gives the first trouble in file order, grid before range: a record is off a variable's axes, is outside its range or isn't described, or no field is left for a variable. Such an interpretation can't be chosen.
- A description doesn't change the search for groups, or which warnings there are, except that the one about integers goes by its variables. Unexplained records, and all that follows the last whole step, aren't checked against it.
- A described variable has one row in the evidence, which covers all its levels, and the report counts its cells on through the levels.
- Each axis in use becomes a variable of doubles, with `units`. One that no variable uses isn't written, but its name still counts as one of the description's. With a `time` line, the dimension `step` becomes `time`, and the variable `time` has `units` and `calendar`.

### What's written

- The NetCDF file is in the classic format, with 64-bit offsets.
- Records are numbered from 1. Byte offsets, steps and cells are numbered from 0.
- Each record before or after the whole steps becomes a variable of its own, unless it's a described level. An empty record has none.
- Unless it's described, a variable's name is its range's and the number of its first record, as in `temperature_3`. It's `field_3` if several ranges hold it.
- Such a variable's dimensions are named for their axis and length, as in `z_19`. That's `z_19_axis` if the program gave a variable that name. A name that the program makes for a variable or a dimension gains `_` until it's unique, if it's in the description.
- Consecutive empty records share the first one's row in the evidence, if they're all `once` or all `each step`. Its contents are their count, as in `8,388,608 empty records`. In the report's list of bytes, the markers of any consecutive empty records are one line.
- `convert` replaces its outputs. An output that's an input, or a fill that's a real value, is refused after the evidence, and before anything is written.

### The command line

- An option that takes one value, and is given twice, is refused, even if the values are the same. In `sample`, that includes `--grid` and `--missing`.
- SPEC.md's "samples" are both the files that `sample` makes and the first values that the evidence shows under each layout that fits.
- `sample` keeps its values inside the ranges as they were given.
