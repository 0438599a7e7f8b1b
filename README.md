# oldmodel

Works out the byte order, record markers and number format of an unlabeled climate model file, finds its time steps, and rewrites it as NetCDF with a report of the evidence.

It tries 24 layouts: `big` or `little` byte order; markers of `2`, `4` or `8` bytes; and `ieee32`, `ieee64` (binary), `ibm32` or `ibm64` (base-sixteen) numbers.

## Running it

Build it with `stet release -o out/oldmodel`, and put out/ on your PATH.

    # Make up a file to try it on.
    hints="--grid 96x48 --range temperature=180..330 --range pressure=5e4..11e4 --missing -999"
    oldmodel sample old.dat --layout big-4-ibm32 $hints

    # Print the evidence. It ends with "Only big-4-ibm32/96x48/1+3 fits."
    oldmodel identify old.dat $hints

    # Write the NetCDF file and the report.
    oldmodel convert old.dat $hints --out new.nc --report new.txt

    # Two grids fit, so this lists both and writes nothing, until you choose.
    oldmodel convert old.dat $hints --grid 48x96 --out new.nc --report new.txt
    oldmodel convert old.dat $hints --grid 48x96 --out new.nc --report new.txt --choose 96x48

An interpretation's name has its layout, its grids and its group. The group `1+3` means one header record, and then three records for each time step.

When the repeating records aren't a whole number of steps, the spare ones may be a last step that was cut short, or more header, such as a land mask. Both readings are listed, the shorter header first, and you choose. The second is left out only when its steps would begin with a field and the first's begin with a record that isn't one, such as a label.

Opening fields that look like a whole step, or like part of one in a file that's also cut short, can be grouped wrongly. So can a labeled opening field before steps that begin with no label. `--group` is the remedy.

| Option | Meaning |
|-|-|
| `--grid 96x48x19` | A candidate grid, with one to three sizes. The first varies fastest. Can be repeated. |
| `--range NAME=LOW..HIGH` | A quantity's plausible values. Every field has to lie within some range. Can be repeated. |
| `--missing CODE` | A missing-value code, which may be `nan` or `inf`. Can be repeated. |
| `--choose NAME` | An interpretation's name, or enough of its parts to leave just one. |
| `--group 1+3` | The group, if you know it. Without labels between steps, fields with the same size and range, such as two winds, look like successive steps of one. |

Each field becomes a variable of doubles, with NaN as its `_FillValue`. Records that aren't on a grid, such as labels, and any bytes after the last record, are unexplained, and are copied into byte variables. The report has the evidence, the role of every source byte, and a line for each value that had to be rounded. Only `ibm64` has such values, and then the report can be several times the size of the source.

| Exit code | Meaning |
|-|-|
| 0 | Done. |
| 1 | Nothing fits, or the choice doesn't. |
| 2 | A bad command line, or a file that can't be read or written. |
| 3 | Several interpretations fit, and one has to be chosen. |
| 4 | Converted, but values were rounded, or records or bytes follow the last whole step. |

The source is held in memory. Converting 1 GB of large fields took about 7 seconds and 1 GB.

## What's proved

- Each record that's found has its own length in both markers, and the records follow one another from the start of the file.
- A layout fits only if, in every record that's the size of a grid, one range holds all of the values that aren't missing. A record that's rejected as implausible has no such range.
- An interpretation is settled on exactly when it's the only listed one that the choice leaves. `convert` saves nothing until then, and `identify` never saves anything.
- The byte ledger covers the whole source, with no gaps or overlaps, and its three totals add up to the source's size.
- Every time step has records of the same sizes, in the same order.
- A converted field has each cell in its place: NaN if it's missing, and its decoded value otherwise. A plausible value that doesn't match a code never becomes NaN.

## What's only tested

- Reading a marker or a cell from its bytes, decoding numbers, telling which are inexact, the role that each byte is given, the report's text and the NetCDF encoding. A script checks these in all 24 layouts against exact fractions and a separate NetCDF reader. That reader is our own: the files haven't been opened with the NetCDF library.
- Which stored numbers match a missing-value code.
- That no record or interpretation is overlooked, which names a choice matches, which group is found, and that both readings of spare records are listed.
- That the source is never replaced, and that a crash or a failing disk leaves the converted file whole or absent.

That each variable's data has the size that the NetCDF header declares is checked on every run.
