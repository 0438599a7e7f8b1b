# Notes

## Open questions

- SPEC.md doesn't name the self-describing format. We write NetCDF (classic, with 64-bit offsets), since climate tools read it.
- Can a file's markers and numbers have different byte orders, or can one file mix number formats? We assume not.

## Rules that must always hold

1. An interpretation fits only if the markers agree, and every value on my grids is missing or plausible.
2. When more than one interpretation fits, I see them all, and nothing is converted until I choose.
3. Every byte of my file is accounted for exactly once, as a marker, data or unexplained.
4. A value that I declared missing stays missing, and no real value becomes missing.
5. Every other value is converted exactly, or else it's in the report.
6. My source file is never changed, and I never get half of a converted file.
