# Notes

## Open questions about the spec
- Is it right to refuse a little more than the rule on ditto marks says? That rule looks at one cell,
  which isn't enough for rule 17. Under the header `by,on,name,note,height_m`, it would read the rows
  `",",A,",1` and `",",B,",2` as one mark named `,1`. So such rows are refused too, as "Other rules"
  says, though the same text could be properly quoted notes.

## Rules that must always hold
1. The observations alone fix the shape, by least squares. No published height or tolerance bends it.
2. A tolerance is the order's factor times the root of the run's length, rounded up to a whole
   micrometre, and a height agrees exactly when its residual is no larger than that.
3. Every benchmark in the agreeing set agrees with the shape, and no larger set does.
4. A benchmark is never called confirmed or disturbed if an equally large set says otherwise.
5. Dropping a benchmark that is held fixed changes no other verdict.
6. Retiring a benchmark removes the runs that touch it and no others, so no run ever refers to a
   mark that's gone.
7. A short tie, which is a run of less than 0.2 km, never changes the tolerance of a benchmark that
   has a run of 0.2 km or more, and never tightens any benchmark's.
8. Where two or more parts have runs, no mark is confirmed without the line that says that its part
   is joined to no other. With `--csv`, that line is on standard error.
9. Empty rows, wherever they stand, change nothing in a report.
10. Runs that lie on just the same loops have the same misclosure and allowance, but for sign, so
    none is blamed ahead of the others.
11. No part has a run that doesn't close without the warning and a suspect. The check itself changes
    no height, verdict or held mark. With `--csv`, the warning and the suspects are on standard error.
12. Leaving out a run gives the report that a field book without it gives, but for the list of
    changes.
13. With `--csv`, standard output has the header and one row for each benchmark, and nothing else.
    A refusal prints no CSV.
14. Each row of the CSV has the same figures and verdict as that benchmark has in the report.
15. If no mark was retired, the CSV can be given back as the published list, and gives the report
    that the original list gives.
16. Any name that the library accepts comes back unchanged when its CSV is given as the published
    list. So it refuses one that's empty, or that begins or ends with white space.
17. A ditto mark in an ignored column always gets its file refused. That's a cell below the header
    that's typed as a lone `"`. One that pairs with some other stray quote (`"windy`), or that only
    joins two empty rows, can't be told from a note of several lines, and is read as one.
18. No part has a run of more than 100 km without its warning, which changes no figure or verdict.
    With `--csv`, that line is on standard error.

## Other rules
- To drop a benchmark is to ignore its published height, while its runs still count. Where the spec
  says that this "changes nothing", it means no other verdict. The others' residuals may shift, and
  so may which of them are held. Retiring it is different, and may change other verdicts.
- Runs are weighted by 1 / (length × the square of the order's standard factor), whatever the
  surveyor's own tolerances are.
- A run that doesn't close still counts in the adjustment until it's left out, so its error is
  spread over its loops.
- A run's ratio is that of its rounded figures, and ratios are compared exactly. A figure that comes
  out half way between two micrometres is rounded away from zero.
- The table of runs is sorted by from, to, rise, length and order, whatever parts the runs are in.
  With `--all-runs` and no runs, it's just its header.
- Published heights play no part in choosing a benchmark's tolerance. A short tie counts in the
  adjustment, and joins its marks into one part, as any run does.
- The shape is rounded to whole micrometres, above the first mark of its part by name, before
  anything is compared. It doesn't depend on the order of the rows, or on which way a run was led.
  But renaming a mark can move a residual by a micrometre, and so decide a verdict that's that close.
- The shape is shifted to the middle of the range that the agreeing set allows, rounded down. If
  several sets tie for largest, the figures are by the lowest, and the report says so.
- The lines about tied sets come first, then those about parts that are joined to no other, and then
  those about long runs, each in order of part. Any section on runs follows, and then any list of
  changes. A mark that no run touches doesn't count as a part with runs.
- The line about a long run shows it as the table of runs does, so its marks are in order of name,
  with their control characters replaced. If several tie for longest, it's the first in that table.
- Heights and rises are within ±20,000 m, lengths are above 0 and up to 40,000 km, and both have at
  most 6 decimals. A factor is from 0 to 1,000 mm, with at most 3. Anything else is refused, and
  never rounded.
- Headings and orders may be in either case. A column that's read can't be there twice.
- A row is empty if all its cells are once they're trimmed, however many it has. Any other row has
  to have as many cells as the header, and is checked even if all it has is in an ignored column.
  Messages count empty rows in their line numbers. A file with no other rows is refused at line 1.
- A stray quote (`3" disk`) or text that isn't UTF-8 gets a file refused, even in an ignored column.
- In the rule on ditto marks, a line break is a line feed or a carriage return, and any other white
  space is a space. The rule covers an ignored column's heading too. A quote that's properly escaped
  (`""""`), as a spreadsheet writes it, loses no row, and is read as any note is.
- Two dittos on one line make an ignored cell that begins and ends with a comma, and move the cells
  after it. So a row with such a cell is also refused if its later cells that begin with a comma or
  a line break, in whatever columns, have both between them. Rule 17 needs this.
- Headings and cells are trimmed of all that Unicode calls white space, such as a no-break space. A
  zero-width space isn't among those.
- Once they're trimmed, names are compared exactly, so `a` isn't `A`. A name can't be listed twice,
  and a run can't end where it starts. A repeated run counts each time, if its file is accepted.
- The command adds runs, then leaves runs out, and then retires marks. So an added run can be left
  out, and so can one whose mark is retired. A file that's given twice to leave out counts twice.
- A file of added runs is compared with the network as it stands then: earlier added files count,
  and so do runs that are about to be left out.
- If an order's factor is given twice, the last one counts. Gaining or losing "held fixed" is listed
  as a change, but gaining or losing "hangs on an unchecked run" isn't.
- With `--csv`, standard error gets all that the report has between its counts and its list of
  changes, which includes the lines about tied sets. That's written first. If it can't be, the
  command prints no CSV, and exits with 3.
- In the CSV, a line break in a name is a line feed or a carriage return. A name keeps its control
  characters, which the report's table replaces.
