# Notes

## Open questions about the spec
There are none.

## Rules that must always hold
1. The observations alone fix the shape, by least squares. No published height or tolerance bends it.
2. A tolerance is the order's factor times the root of the run's length, rounded up to a whole
   micrometre, and a height agrees exactly when its residual is no larger than that.
3. Every benchmark in the agreeing set agrees with the shape, and no larger set does.
4. A benchmark is never called confirmed or disturbed if an equally large set says otherwise.
5. Dropping a benchmark that is held fixed changes no other verdict. To drop one is to ignore its
   published height, while its runs still count. That's all that the spec's "changes nothing" means:
   the others' residuals may shift, and so may which of them are held.
6. Retiring a benchmark removes the runs that touch it and no others, so no run ever refers to a
   mark that's gone.
7. A short tie, which is a run of less than 0.2 km, never changes the tolerance of a benchmark that
   has a run of 0.2 km or more, and never tightens any benchmark's.
8. Where two or more parts have runs, no mark is confirmed without the line that says that its part
   is joined to no other.
9. No part has a run of more than 100 km without its warning, which changes no figure or verdict.
10. No part has a run that doesn't close without the warning and a suspect. The check itself changes
    no height, verdict or held mark.
11. Runs that lie on just the same loops have the same misclosure and allowance, but for sign, so
    none is blamed ahead of the others.
12. Leaving out a run gives the report that a field book without it gives, but for the list of
    changes.
13. With `--csv`, standard output has the header and one row for each benchmark, with the figures
    and verdict that it has in the report, and nothing else. A refusal prints no CSV.
14. With `--csv`, standard error gets all that the report has between its counts and its list of
    changes. That's written first. If it can't be, the command prints no CSV, and exits with 3.
15. If no mark was retired, the CSV can be given back as the published list, and gives the report
    that the original list gives. Every name that the library accepts comes back unchanged.
16. Empty rows, wherever they stand, change nothing in a report.
17. A ditto mark in an ignored column always gets its file refused. That's a cell below the header
    that's typed as a lone `"`. One that pairs with some other stray quote (`"windy`), or that only
    joins two empty rows, can't be told from a note of several lines, and is read as one.
    - Say that a cell *follows a ditto* if it begins with a comma, a line feed or a carriage return,
      other white space aside. A row, or the header, is refused if an ignored cell follows a ditto,
      and has both a comma and one of those line breaks.
    - Two dittos on one line move the later cells. So a row is also refused if an ignored cell
      follows a ditto and ends with a comma, and the later cells that follow a ditto, in whatever
      columns, have a comma and a line break between them.
    - Both hold even if the cells are properly quoted notes. A quote that's properly escaped
      (`""""`), as a spreadsheet writes it, loses no row, and is read as any note is.

## Other rules

### The figures
- Every run counts in the adjustment, even a short tie or one that doesn't close. Its weight is
  1 / (length × the square of the order's standard factor), whatever the surveyor's tolerances are.
- The shape is rounded to whole micrometres, above the first mark of its part by name, before
  anything is compared. So renaming a mark can move a residual by a micrometre, and decide a verdict
  that's that close.
- Runs' ratios are compared exactly. A misclosure or an allowance that comes out half way between
  two micrometres is rounded away from zero.

### The report
- The lines about tied sets come first, then those about parts that are joined to no other, and then
  those about long runs, each in order of part. Any section on runs follows, and then any list of
  changes.
- The table of runs is sorted by from, to, rise, length and order, whatever parts the runs are in.
  With `--all-runs` and no runs, it's just its header.
- The line about a long run shows it as the table of runs does, so its marks are in order of name.
- The report replaces the control characters in a name, and the CSV keeps them. There, a line break
  in a name is a line feed or a carriage return.
- Gaining or losing "hangs on an unchecked run" isn't listed as a change.

### The files and the options
- Heights and rises are within ±20,000 m, lengths are above 0 and up to 40,000 km, and both have at
  most 6 decimals. A factor is from 0 to 1,000 mm, with at most 3. Anything else is refused, and
  never rounded.
- Headings and orders may be in either case. A column that's read can't be there twice.
- Headings and cells are trimmed of all that Unicode calls white space, which a zero-width space
  isn't. Names are then compared exactly, so `a` isn't `A`. A name can't be listed twice, and a run
  can't end where it starts.
- A row is empty if all its cells are once they're trimmed, however many it has. Any other row has
  to have as many cells as the header, and is checked even if all it has is in an ignored column.
  Messages count empty rows in their line numbers. A file with no other rows is refused at line 1.
- A stray quote (`3" disk`) or text that isn't UTF-8 gets a file refused, even in an ignored column.
- A file of added runs is compared with the network as it stands then: earlier added files count,
  and so do runs that are about to be left out.
- A file that's given twice to leave out counts twice. If an order's factor is given twice, the last
  one counts.
