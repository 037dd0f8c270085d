# Reviews
The owner has since decided the cases below. Cases 1, 4, 10, 12 and 17 are mended, within the limits
that README.md gives. The others stay as they are.

## 2027-01-07, of ec9d412
**No bug found.**

### What was tried
- 6,000 random networks of up to 10 marks, against an independent model in exact fractions. They had
  tied sets, short ties, several parts, blunders, odd names, the limits of length and every kind of
  change. The table, the CSV, the warnings, the runs and the changes matched, and each CSV gave its
  report back unless a mark was retired. The exceptions were 27 networks where a figure at or next to
  half a micrometre rounded the other way. No benchmark's verdict differed.
- Files with a byte-order mark, CR LF, bare CRs, Latin-1 or odd numbers, and files that were swapped,
  doubled, cut short, linked or piped from the program itself. Repeated and bad options, and closed
  standard output and error.
- 100,000 marks as a line, a ring with a blunder, a hub, separate pairs and sets that all tie, and
  leaving out 100,000 runs. The slowest took 18 s. 6,000 marks joined at random took 73 s, but no
  leveling has that shape.
- The library from another project: odd names, a retired name used again, a refused file, and
  factors of 0 and 1,000.

### For the owner to decide
Each of these follows the rules as they stand, but could hurt a user. Worst first. Runs are
second-order and 1 km long, unless it says otherwise.

1. **Two ditto marks lose a run without a word.** One stray quote gets a file refused, but two that
   each begin a cell make valid CSV, in which all between them is one cell. With A, B and C at 10, 11
   and 12 m, this book loses its last run, which is 100 mm out. All three marks are held fixed, with
   no warning. With `same` for each `"`, all three runs are suspects. It takes a file that's typed by
   hand, since a spreadsheet would escape the quotes. Should a cell with a line break get a warning?

       from,to,rise_m,length_km,order,note
       A,B,1,1,second,windy
       B,C,1,1,second,"
       C,A,-2.1,1,second,"

2. **Reference marks can outvote sound benchmarks.** A, B and C form a loop that closes, and A has
   two published reference marks on 20 m ties. If A and those two are all 50 mm out, as when one patch
   of ground sinks, they're confirmed, and B and C are disturbed. Should marks that are joined by
   short ties count as one? The other way round, README.md's gap is real. Add RM1 to the sample
   at 102.221 m, with `DEPOT,RM1,0.3120,0.02,second`. It agrees exactly with DEPOT, which is held
   fixed, and has the same residual, but it's disturbed.
3. **Tolerance doesn't grow along a line.** A, B and C are at 10, 11.02 and 12.02 m, with rises of
   1 m. If A to B is one run of 25 km, A is held fixed, with 40 mm allowed. If it's booked as
   sections of 1, 23 and 1 km, through marks with no height, A is disturbed, with 8 mm allowed.
4. **Runs that are given twice check themselves.** `benchtie book list --add-runs book --all-runs`
   turns every `unchecked` run into `passes`, at 0.000 mm, and so ends "hangs on an unchecked run".
   Should an exact repeat get a warning?
5. **A saved CSV can say `held` of a part that's in doubt.** Misbook the sample's DEPOT to BRIDGE as
   -3.5830. The file has BRIDGE disturbed and four marks held, the exit code is 0, and only standard
   error has the warning. This is NOTES.md's open question.
6. **Leaving out the wrong suspect ends the warning.** Misbook the sample's CHURCH to COURT as
   -8.6213, and leave out COURT to SCHOOL. Two sound marks are still disturbed, and all that's left
   of the warning is that they hang on an unchecked run.
7. **A spur is pointed out only for a disturbed mark in a part with confirmed ones.** A mark that's
   0.1 m out is held fixed, with no remark, if its one run is misbooked by as much. And where the
   largest sets tie and nothing is confirmed, a mark on a spur is plain `disturbed`.
8. **Updating the register in place empties it.** `benchtie book register.csv --csv > register.csv`
   is refused, but only after the shell has emptied the file. Now that the CSV can be given back as
   the list, that's a natural thing to type, and README.md doesn't warn of it.
9. **A list that's cut short inside its last height is accepted,** if that's the last column.
   `SCHOOL,108` for `SCHOOL,108.5340` makes SCHOOL disturbed. A last line with no line feed is valid
   CSV.
10. **The library takes names that the files can't hold.** `add_benchmark` takes `""`, or `" A"`
    beside `"A"`, but the published list refuses a blank name and trims the others. So such a
    network's `csv_text` can't be loaded back.

## 2027-01-07, a second review, of 4996eaa
**No bug found.** This one looked where the first didn't, and its ten cases still stand.

### What was tried
- 2,000 networks of 15 to 70 marks, against an independent model with 90 digits: wheels, ladders,
  double-run lines, loops on loops and dense ones, with blunders and lengths from 1 mm to 40,000 km.
  Every run's figures and word matched. So did every mark's row, with "held fixed" found by dropping
  each height in turn. In 22 networks a height lay at half a micrometre, so only runs were compared.
- Wheels, ladders and triangulated grids of 20,000 marks, a county of 67,320 in double-run sections,
  100,000 runs between one pair, 10,000 `--retire`s and 1,000 `--add-runs`. The slowest took 9 s.
- Numbers with exponents or very many digits, 16,384 columns, a million empty rows, and 1,500 lists
  of names with control characters, invisible ones and line breaks, each given back as its own CSV.
- Output to a pipe that stalls for 35 s, a non-blocking one and a full disk. Options in other forms,
  and odd file names.
- The library: 300,000 rounds of adding, leaving out and retiring in one network, a copy that's kept
  while the original changes, and a rule of the caller's own, which the proofs don't cover.

### For the owner to decide
These follow the rules too, but could hurt a user. Worst first. Runs are second-order and 1 km long,
unless it says otherwise.

11. **Leveling a new mark can make a sound one disturbed.** Add TBM2 to the sample's list with no
    height, and add the run `DEPOT,TBM2,0.5,0.5,second`. That spur says nothing about DEPOT's height,
    but it cuts DEPOT's tolerance from 10.120 to 5.657 mm, and DEPOT goes from held fixed to
    disturbed. It's the harm that the rule on short ties stops, but only below 0.2 km. Should a run
    count toward a tolerance if it leads to no other published height?
12. **Lengths in metres clear a mark that has moved.** Book the sample's lengths as 1200, 2100 and so
    on. MILL, which is 44 mm out, is held fixed, and there's no warning. One such slip also hides a
    blunder: `DEPOT,BRIDGE,-3.5830,2400,second` is 100 mm out, and brings no suspect. Should a run of
    hundreds of kilometres get a warning?
13. **A mark can be twice its tolerance out and be held fixed, and it moves every adjusted height.**
    A, B, C and D are a loop that closes, with rises of 1, 1, 1 and -3 m, and are published at 10,
    11, 12 and 13.016 m. All four are held fixed with 8 mm allowed, and the three that agree exactly
    are adjusted up by 8 mm. So dropping D, though it's held fixed, moves every `adjusted_m` by 8 mm.
    SPEC.md says once that dropping changes "no other verdict", and twice that it changes "nothing".
14. **An error that passes the check of runs can disturb a sound mark.** Publish D at 13 m in that
    loop, make D to A 25 km long, and misbook A to B as 1.03. Every run passes, with 42 mm allowed,
    and A is plain `disturbed`, at 28 mm against 8. The check doesn't follow `--tolerance` either.
    With `second=2` and runs of 1 km, the loop passes when it's 15 mm out, and no mark is confirmed.
15. **Two marks that agree by chance condemn all the rest.** Publish the loop of case 13 at 10, 11.1,
    12.2 and 13.21 m, as if the ground had tilted. C and D are confirmed, A and B are disturbed, and
    the only hint is that none is held fixed. Should a set that's no majority get a warning?
16. **A decimal comma can pass for a column.** In the sample's list, `SCHOOL,108,534` with no campaign
    has the right number of cells. It's read as 108 m, and SCHOOL is disturbed.
17. **A no-break space gives a baffling refusal.** Put one after MILL in the sample's list, as pasting
    from a web page can. The field book is blamed, with `there's no benchmark named "MILL"`, though
    the list seems to have it.
