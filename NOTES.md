# Notes

## Rules that must always hold

1. An interpretation fits only if the markers agree, and every value on my grids is missing or plausible. A layout is never rejected just because its format couldn't store a range's end exactly.
2. When more than one interpretation fits, I see the name of each, and nothing is converted until I choose. That includes both readings of spare records that, by the rule below, could be a header or a cut-short step. Joining steps only adds interpretations, and changes none of the others. I see all the evidence for the one that's converted.
3. Every byte of my file is accounted for exactly once, as a marker, data or unexplained.
4. A value that I declared missing stays missing, and no real value becomes missing. Where a code's stored form could be either, the rules for codes say which it is, and a number that's kept although it may be my code always brings a warning.
5. Every other value is converted exactly, or else it's in the report.
6. My source file and my description are never changed, and I never get half of a converted file.
7. Each value of a described field appears exactly once, under my name for it, at its own step, level and cell. A description never changes a value, or a byte's role.
8. A file that disagrees with my description is never converted, and I see why.
9. Every missing cell holds its variable's `_FillValue`, which is NaN without `--fill`.
10. A layout that's rejected over just one number always brings a warning, in every interpretation.

## Other rules

- A file has one byte order, for its markers and its numbers, and one number format.
- A range's end is read as the nearest double, and then widened as README.md says. It's too large or too small for a 32-bit number if storing it would overflow or underflow, or if it would move to zero or past the largest one. IBM numbers underflow below 16^-65.
- `sample` keeps its values inside the ranges as they were given.
- One implausible value rejects a layout, and `--choose` can't override that. The user can widen a range or declare a code.
- For rule 10, 0 and -0 are one number. Two `ibm64` numbers are two even if they round to the same double, and a warning names a number by its nearest double. If nothing fits, there's no interpretation to have the warning.
- "Samples" are both the files that `sample` makes and the first values that the evidence shows under each layout that fits.
- The NetCDF file is in the classic format, with 64-bit offsets.
- Records are read from the first byte until two markers disagree. All that follows is unexplained, even if it has good records. So are empty records at the end, which are usually padding. But the last record that isn't empty keeps as many as follow an earlier record of its size, since each step may end with some.
- A record is a field if its size is exactly a grid's. A layout needs at least one field to fit, and a file may use several grids.
- Grids with equally many cells are separate interpretations.
- The repeating group is the one in which the most records repeat an earlier one, by size and range. It needs two whole steps and more than half of the fields. If there's none, the file is one step.
- When the repeating records aren't a whole number of steps, the spare ones may be a last step that was cut short, or more header. Both readings are listed, the shorter header first. The second is left out only when its steps would begin with a field and the first's begin with a record that isn't one.
- The records at one position in a group have one size, and one range holds them all. A field that's all missing is in every range. The search is made a second time, with fields alike only if the very same ranges hold them, or one is all missing.
- Rival groups are separate interpretations. They arise from spare records, when ranges overlap, when equally many records repeat in each, or from joining steps as README.md says. The search leaves out a multiple that repeats in the same way as its group, but where ranges overlap, one may still be listed.
- A joining is judged on the found group's whole steps. Once it's listed, it's followed as far as it goes, as with `--group`.
- For a likely step in the header, a variable is held by the ranges that hold its values in every step. If it's all missing, that's every range.
- Each record before or after the whole steps becomes a variable of its own. An empty record has none.
- Unless it's described, a variable's name is its range's and the number of its first record, as in `temperature_3`. It's `field_3` if several ranges hold it.
- Such a variable's dimensions are named for their axis and length, as in `z_19`. That's `z_19_axis` if the program gave a variable that name, but `z_19_` if the name is in the description.
- Records are numbered from 1. Byte offsets, steps and cells are numbered from 0.
- A code that a format can't hold exactly matches the nearest IEEE number, or the IBM number on either side. A 64-bit format also matches its 32-bit form, which is missing unless README.md says that it's kept. The range that has to hold a kept number is the widened one. All codes become the same fill value.
- A kept number is judged like any other value. So a layout is rejected if one range holds that number, but only another holds the rest of its field. The user can then declare the number.
- A code also matches what a program that held it as a double would have stored, which is what `sample` writes. A code that's too large or too small for a double is refused.
- An inexact value is rounded to the nearest double, and the range is tested on that double.
- `sample` never replaces a file. `convert` replaces its outputs, the report first, so a failure between the two can leave a new report beside an older NetCDF file.
- NetCDF can't hold a variable of 4 GiB for one step, with all its levels, or 2 GiB of unexplained bytes in one piece, so those are refused.
- A description is UTF-8, apart from its comments, which may be indented. It may have a byte-order mark and CR LF. Its lines are numbered from 1, counting those that are skipped.
- A description's numbers are read as the nearest doubles, and those have to rise or fall. Times are worked out in doubles too, with no warning if they round or overflow.
- If several ranges have the name that a described variable gives, each of its fields has to lie in one of them.
- A grid has to have just the axes' lengths, so `2x1` isn't the grid of one axis of length 2. A variable with one axis never has levels.
- An axis that no variable uses isn't written, but its name still counts as one of the description's.
- If nothing would fit even without the description, its section has only a heading.
- An output that is the description is refused as one that is the source is: after the evidence, with exit code 2, and before anything is written.
- A fill is refused if any cell that isn't missing would be written as an equal double, under the interpretation that's converted. That includes a rounded value, a kept number, and a cell of a variable with none missing. 0 equals -0. Axes, times and unexplained bytes don't count, and nor does lying in a range.
- That refusal comes after the evidence, and names the first variable that has such a cell.
- A fill that's too large for a double is refused. One that's too small is read as zero, with its sign.
