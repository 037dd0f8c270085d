# benchtie

benchtie tells a surveyor which published benchmark heights still agree with the leveling, and which
marks seem to have moved. You give it a field book of leveling runs and a list of published heights.
It adjusts the runs by least squares with no mark held, shifts that shape up or down to where the
most published heights agree with it, and gives each benchmark a verdict. It's a Stet library with a
small command.

## Try it
From this folder, build the command and run it on the sample survey:

    stet build src/benchtie/main.stet -o tmp/benchtie
    tmp/benchtie sample/field_book.csv sample/published.csv

It prints this report:

    Benchmark  Part  Published m  Adjusted m  Residual mm  Tolerance mm  Verdict
    BRIDGE        1    98.412000   98.415062       -3.062        11.385  confirmed, held fixed
    CHURCH        1   112.773000  112.774911       -1.911         5.797  confirmed, held fixed
    COURT         1   104.250000  104.253082       -3.082         4.382  confirmed, held fixed
    DEPOT         1   101.909000  101.899324       +9.676        10.120  confirmed, held fixed
    MILL          1    95.167000   95.126643      +40.357        14.199  disturbed
    SCHOOL        1   108.534000  108.537938       -3.938         4.382  confirmed, held fixed
    TBM1          1            -   97.388202            -             -  unsettled: no published height

    5 confirmed, 1 disturbed, 1 unsettled; 5 held fixed

A mark's residual is its published height less its adjusted one. MILL is published 40 mm above where
the leveling puts it, and only 14 mm is allowed, so it's disturbed. The other five published heights
agree with the leveling. TBM1 has no published height, so it only gets an adjusted one.

## Your own files
Both files are CSV with a header row, as those in sample/ are.
- **The field book** has the columns `from`, `to`, `rise_m` (the height of `to` less that of
  `from`), `length_km` and `order` (first, second or third). Every row counts, even a repeated one.
- **The published list** has the columns `name` and `height_m`. It has to list every mark that a run
  touches, so leave the height blank for a mark that has none.

Other columns are ignored, and so are empty rows such as `,,`. Cells are trimmed of white space,
including no-break spaces.

Don't type `"` for "ditto". In CSV, two of those make one cell of all that's between them, which
loses rows. So a file is refused if a cell of an ignored column has both a comma and a line break,
and begins with one of them, spaces aside, or if two dittos on one line seem to have moved such a
cell. Other notes of several lines are fine. But other pairs of stray quotes can still join rows
unnoticed, such as `"windy` in one row and `"` in the next.

The command exits with 0 whatever the verdicts and the checks are. It exits with 1 for a mistake in
the data, 2 for a bad option or a file that can't be read, and 3 if output was lost. A grid of 14,400
marks takes about a second, and one of 100,000 about a minute. Trying a change can double that.

## Reading the report

### Verdicts
A height agrees when the magnitude of its residual is at most its tolerance. The verdicts come from
the largest set of heights that agree at one shift of the shape.

| Verdict | The benchmark |
|-|-|
| confirmed | is in every largest agreeing set, along with at least one other |
| disturbed | is in none of them |
| unsettled | is in only some of them, or has nothing to be compared with |

A confirmed benchmark is also **held fixed** if dropping its height would change no other verdict.
Retiring it also removes its runs, which may change some verdicts.

The largest set wins even if it's no majority, or is just one mark with its reference marks. So two
marks that agree by chance, or a few on one patch of ground that has sunk, can be confirmed while
sound marks are called disturbed.

### Tolerances
A run's tolerance is its order's factor × √km, rounded up to a micrometre. The factors are 4, 8 and
12 mm for the first, second and third orders, unless you set one, as in `--tolerance second=6`.

A run of less than 0.2 km is a **short tie**. A benchmark has the tightest tolerance of its runs that
aren't short ties, or if it has only short ties, the loosest of them. Published heights play no part
in that choice. This can make a sound mark look disturbed in two ways:
- A published mark that has only short ties gets a small tolerance.
- A new run of 0.2 km or more can tighten a mark's tolerance and make it disturbed, even if it only
  leads to a mark with no height.

### Warnings
Any warnings follow the counts. If several sets tie for largest, the report says which it used:

    In part 1, several sets tie for largest. Its figures are by the lowest of them.

Parts of the network that no run connects are judged separately, so a mark is confirmed only against
the others in its part. When two or more parts have runs, the report has this line for each part that
has a confirmed mark:

    Part 2 is joined to no other part, so its marks are confirmed only against each other.

Lengths that are booked in metres make the tolerances far too loose. So each part that has a run of
more than 100 km gets this line, for its longest run. It changes no figure or verdict. A run of up to
100 m that's booked in metres isn't noticed.

    Part 1 has a run of 3800.000000 km, from DEPOT to MILL. Check that its lengths aren't in metres.

### Checking the runs
A blunder can make a sound mark look disturbed, or hide one that has moved, so every report checks
its runs. A run's **misclosure** is its rise, less the rise between its marks when all the other
runs are adjusted without it. Its **allowance** is the root of the sum of those two rises'
variances. A run's variance is its order's standard factor squared, times its km, whatever your own
tolerances are.

| Check | The run |
|-|-|
| unchecked | is on no loop. Two runs between the same marks make a loop |
| passes | has a misclosure whose magnitude is at most its allowance |
| suspect | doesn't pass, and no run in its part has a greater ratio of that magnitude to its allowance |
| fails | doesn't pass, but another run in its part has a greater ratio |

If there are suspects, the report names their parts and lists them:

    Part 1 has runs that don't close, so its verdicts are in doubt.
    From    To     Part    Rise m  Length km  Misclosure mm  Allowed mm  Order   Check
    BRIDGE  DEPOT     1  3.583000   2.400000        +96.896      19.434  second  suspect

Those are the runs to level again. Runs that lie on just the same loops can't be told apart, so they
get the same word. Leaving out one of them makes the others unchecked, which ends the warning even
if the blunder is still there. The check itself changes no height or verdict. With `--all-runs`, the
report shows the check of every run, and not just the suspects.

A blunder on a spur can't be seen at all. So if leaving out one run would cut a disturbed mark off
from all its part's confirmed marks, its row reads `disturbed: hangs on an unchecked run`.

Misclosures and allowances are worked out in floating point, with about 30 digits where it matters,
and are rounded to the nearest micrometre before they're compared. In tests over the whole range of
lengths, orders and rises, each is within 0.501 µm of its exact value. So a figure that's within a
nanometre of half way may round either way, and can decide a word that's that close.

## Trying a change
To see what a change does, use `--add-runs`, `--leave-out`, `--retire` or `--new-tolerance`, as
often as you like. Runs are added, then left out, and then marks are retired. The report is then on
the changed network, and ends with the verdicts that changed. No file is written.

    tmp/benchtie sample/field_book.csv sample/published.csv --add-runs sample/new_runs.csv
    tmp/benchtie sample/field_book.csv sample/published.csv --retire MILL --new-tolerance second=6

A run that's added twice checks itself, and can hide a blunder. So a file of added runs is refused if
it has runs, and every one is already in the network, with the same rise, length and order, and led
the same way. A partly repeated file isn't refused: one with any new run is added whole, and each
repeated row counts again.

`--leave-out` takes a file of the field book's form. Each row takes out one run with the same marks,
rise, length and order, or one that was led the other way with its rise negated. The marks stay. A
row for which no such run remains is a mistake in the data.

## Saving for a spreadsheet
With `--csv`, standard output is just a header and a row for each benchmark, in the table's order:

    tmp/benchtie sample/field_book.csv sample/published.csv --csv > tmp/register.csv

That saves these rows:

    name,part,height_m,adjusted_m,residual_mm,tolerance_mm,verdict,held,remark
    BRIDGE,1,98.412000,98.415062,-3.062,11.385,confirmed,yes,
    CHURCH,1,112.773000,112.774911,-1.911,5.797,confirmed,yes,
    COURT,1,104.250000,104.253082,-3.082,4.382,confirmed,yes,
    DEPOT,1,101.909000,101.899324,9.676,10.120,confirmed,yes,
    MILL,1,95.167000,95.126643,40.357,14.199,disturbed,no,
    SCHOOL,1,108.534000,108.537938,-3.938,4.382,confirmed,yes,
    TBM1,1,,97.388202,,,unsettled,no,no published height

`height_m` is the published height, so unless a mark was retired, you can give the file back as the
published list. Figures have no plus sign, and a cell is empty where the table has `-`. With
changes, the rows are those of the changed network, and the changes aren't listed. `--csv` can't be
used with `--all-runs`.

**Never save over the published list that's being used.** `--csv > FILE` empties FILE before it's
read, so the list would be lost.

**The warnings aren't in the file.** The lines about tied sets, about parts, about long runs and
about runs that don't close go to standard error, with the suspects, so read those before you rely
on the rows.

A name is quoted if it has a comma, a double quote or a line break, and is otherwise written just as
it is. A spreadsheet may take `007` for a number or `=A1` for a formula, so import that column as
text.

## The library
Add it to your project with `stet add DIR county/benchtie`, where DIR is this folder.
```stet
import county/benchtie { assess }
import county/benchtie/changes
import county/benchtie/network { Network, Observation }
import county/benchtie/tolerance

test "a looser tolerance clears a mark" {
  var survey = Network()
  survey.add_benchmark("COURT", 104.250)
  survey.add_benchmark("SCHOOL", 108.534)
  survey.add_benchmark("MILL", 95.167)
  survey.add_run("COURT", "SCHOOL", Observation { rise: 4.285, length: 1.2, order: :first })
  survey.add_run("COURT", "MILL", Observation { rise: -9.113, length: 4, order: :third })

  before = assess(survey, tolerance.standard_rule)
  after = assess(survey, order => if order == :third { 15 } else { order.standard_factor })
  expect changes.between(before, after).any(change => change.name == "MILL")
}

test "a misbooked run is found, and left out" {
  var survey = Network()
  survey.add_benchmark("COURT", 104.250)
  survey.add_benchmark("SCHOOL", 108.534)
  survey.add_run("COURT", "SCHOOL", Observation { rise: 4.285, length: 1.2, order: :first })
  survey.add_run("SCHOOL", "COURT", Observation { rise: -4.284, length: 1.2, order: :first })
  survey.add_run("COURT", "SCHOOL", Observation { rise: 4.385, length: 1.2, order: :first })

  for run in assess(survey, tolerance.standard_rule).runs {
    if run.outcome == :suspect { survey.leave_out(run.from, run.to, run.observation) }
  }

  expect assess(survey, tolerance.standard_rule).runs.map(run => run.outcome.word)
    == ["passes", "passes"]
}
```
`add_benchmark` refuses a name that's blank, or that begins or ends with white space, since no file
could hold it.

`Network.retire` removes a mark. The module `checking` has the types of a report's runs, `loading`
reads the CSV files, and `printing` writes the report. `printing.csv_text` gives what `--csv` prints,
and `printing.warnings_text` gives the warnings to show along with it.

## What's proved, and what's tested
The proofs start from the network in memory, and end at the report that `assess` returns. Reading
the files, the least-squares arithmetic and the text that's printed are only tested, so a mistake in
any of those could still give you a wrong verdict. `stet prove --thorough` runs the proofs, and
`stet test --thorough --scripts` runs the tests.

### Proved
- **Tolerances.** A run's tolerance is factor × √km, rounded up to a whole micrometre.
- **The network.** Every run joins two different marks that are still there. Adding a benchmark or
  a run adds just that one, as it was given. Retiring a mark removes just that mark and the runs
  that touch it. Leaving out a run removes just one that matches, and no mark, and is refused only
  if none matches. No mark has a name that's empty, or that trimming would change. If a change or a
  file is refused, the network stays as it was.
- **Repeated runs.** A list of runs is found to be there already exactly when each is in the network,
  and was led the same way. That such a file is then refused is only tested.
- **What's adjusted.** The adjustment is given just the network's marks and runs, with each run as
  often as it was added, and it puts each mark in exactly one part.
- **The verdicts.** The report has each benchmark once, in order of name, with its published height.
  Taking the adjustment's parts and shapes as right:
  - a benchmark that's compared has the tightest tolerance of its runs that aren't short ties, or
    the loosest if they all are. Its residual is its published height less its adjusted one;
  - adding short ties tightens no benchmark's tolerance, and doesn't change that of one that has a
    run of 0.2 km or more;
  - a height is in the agreeing set exactly when its residual is within its tolerance, and no other
    shift of the shape agrees with more heights;
  - a part's adjusted heights are its shape, shifted as a whole to the middle of the range that its
    agreeing set allows, rounded down. If several sets tie for largest, the one that gives the lowest
    heights is used;
  - confirmed, disturbed and unsettled mean what the table under "Verdicts" says, and no verdict
    contradicts its residual. A benchmark goes uncompared only for the reason that's given: no
    height, no run, or no other height in its part;
  - a benchmark is held fixed exactly when it's confirmed, and judging its part again without its
    published height would change no other verdict;
  - only a disturbed mark is said to hang on an unchecked run. Which ones do is only tested.
- **The check of runs** has each run as often as the network does, and changes none of the above.
  Taking the loops, misclosures and allowances that are found as right:
  - a run is unchecked exactly when it's on no loop. Any other passes, fails or is a suspect as the
    table under "Checking the runs" says;
  - if a part has a run that doesn't pass, it has a suspect;
  - runs that lie on just the same loops have the same figures, but for sign.
- **Which parts are picked for three of the warnings.** "Has runs that don't close" is for just the
  parts with a suspect. "Is joined to no other part" is for just those with a confirmed mark, and
  only if two or more parts have at least two marks. The one about metres is for just those with a run
  of more than 100 km, and picks the longest, or the first in the report if several tie. All three go
  in order of part.
- **The list of changes** has just the benchmarks whose verdict, or being held fixed, differs between
  two reports, or that only one report has. Each is there once, in order of name, with what it was
  before and after.
- **The step that prints the CSV,** if it succeeds, has put just the library's `csv_text` on standard
  output. It's only tested that the rest of the command prints nothing there, and that no row goes
  out before the warnings.

The proofs don't rule out a crash: overflow and indexes that the compiler couldn't rule out are
checked as the program runs. The report is proved for the command's tolerances, with any factors,
but not for a rule function that you pass to `assess` yourself.

### Only tested
- The parts are compared with the connected ones, and each shape, which is worked out in floating
  point, with the exact least-squares one. That's done on generated networks of up to 16 marks in
  several parts, and on ones of 200 marks that are built around a known answer.
- Each run's misclosure and allowance are compared with an exact adjustment of the other runs, on
  generated networks of up to 9 marks, and with a known answer on one of 501 at the limits of length
  and rise. A blunder planted in a grid of 14,400 marks has to be the only suspect.
- Tests leave runs out and see what's still connected, on networks of up to 12 marks. That checks
  which runs are on no loop, which lie on the same loops, and which marks hang on one run.
- Tests check that the warnings are printed for the parts that were picked, with the suspects' rows
  and the long runs, and that the parts with at least two marks are the ones with runs. They also
  check which parts get the warning about tied sets.
- Generated networks give the same report whatever the order and the direction of their runs.
- Tests cover reading the files, the command's options and exit codes, and printing. Generated
  options are compared with making the same changes in the files, so leaving out a run is compared
  with a field book that lacks it.
- Ditto marks are tried in generated files with up to six columns of notes.
- The CSV has to have the table's figures and verdicts, read back as the same published list, and
  leave out none of the report's warnings. These are tried on generated networks and names, and the
  first two on the grid of 14,400 marks.
- A script adds the library to another project, and runs the examples under "The library" there.
