# Reviews
Bugs 2, 3 and 4 are fixed. So are a heading with an invisible character, and `--under` given twice. The owner has let the other points stand as they are, including bug 1.

## 2027-01-08, at d7f4c47
Two bugs, both seen in the built program.

### Bug 1: ditto marks in three columns make a row vanish, with exit 0
Every row here has the header's 11 cells, and the ditto marks are all in ignored columns.

    level,part,description,quantity,unit,from,to,phantom,supplier,material,finish
    1,BODY,Body,1,ea,,,,Acme,Steel,Plain
    1,PIN,Pin,2,ea,,,,",","
    1,SCR,Screw,4,ea,2,,,",","

**The right answer** to `partsdiff list.csv 1 2` is a refusal at line 3, with exit 1, as it is for ditto marks in one column. Rule 7 says that I never get a comparison of only some of a list. Rule 10 and README.md allow one exception, for rows with the wrong number of cells, and these aren't such rows. Without the ditto marks, SCR is `added`, +4.

**The program** prints `The two builds are the same.`, and with `--order`, `There is nothing to order.` Both exit 0. It does the same with CRLF, and with four marks in all, when PIN's row ends in `Acme,",Black`.

It can also buy a part that only moved, against SPEC.md. With these rows under the same header, SCR is `added`, +4, and `--order` buys 4. Without the ditto marks, it's `moved`, NET 0.

    1,BODY,Body,1,ea,,,,Acme,Steel,Plain
    2,PIN,Pin,2,ea,,,,",","
    2,SCR,Screw,4,ea,,1,,",","
    1,TIP,Tip,1,ea,,,,Acme,Steel,Plain
    2,SCR,Screw,4,ea,2,,,Acme,Steel,Plain

### Bug 2: `--under` shows parts that moved in as added, if another subassembly needs more of them
The LED module moves from BODY to TIP with its two screws. Separately, PLUG gains two screws.

    level,part,description,quantity,unit,from,to,phantom
    1,BODY,Body,1,ea,,,
    2,LED,LED module,1,ea,,1,
    3,SCR,Screw,2,ea,,,
    1,TIP,Tip,1,ea,,,
    2,LED,LED module,1,ea,2,,
    3,SCR,Screw,2,ea,,,
    1,PLUG,Plug,1,ea,,,
    2,SCR,Screw,2,ea,2,,

**The right answer** to `partsdiff --under TIP list.csv 1 2` has SCR as `moved`, 0 to 2, NET 0, MOVED 2, which is what's printed without the last line. README.md says "A part that moved in from elsewhere isn't something to buy", and so does the first answer in NOTES.md. The whole comparison agrees that the only new screws are in PLUG, and `--under LED` finds no difference.

**The program** has SCR as `added`, NET +2, with nothing under MOVED. `--under PLUG` says +2 as well, so a planner who looks at both buys 4, where the unit needs 2.

That answer does follow README.md's arithmetic (NET is never more than the whole unit's), and meets the claims. So the arithmetic falls short of the promise beside it. If the owner wants the arithmetic, or the ticket read literally, it's the promise and rule 5 that need rewording.

### For the owner to decide
Each of these is as README.md or NOTES.md allows. I tried each, and it could hurt a planner with no warning.
- **Should a near miss for the `whole` column be refused?** Headed `whole?`, or `whole` with a zero-width space, it's ignored. The order then says to build a ready-made camera and buy its sensor.
- **Should `--under` call an unrelated gain a move?** If TIP's wire grows from 1 m to 1.5 m while BODY's shrinks by 0.5 m, it's `moved`, NET 0. A planner who opens only the tip gets no wire.
- **Should a part that moved out be `removed`?** `--under BODY-10` on the gastroscope shows SEAL-7 as removed, -2, with nothing under MOVED, though PLUG-20 needs both seals.
- **Should an order buy a part inside a ready-made assembly?** If a `whole` camera keeps its part number and its sensor changes, the order buys the bare sensor.
- **Should a file with no final line break get a warning?** README.md names a cut after a row, but one inside the last cell passes too. With `quantity` as the last column, 12 cut to 1 gives NET -11.
- **Should `--under` twice be refused?** The last one wins, and the table doesn't say which subassembly it's for.
- **Are these limits in README.md still acceptable?** Ditto marks in the short row `1,S1,",2,ea` and the next row give S1 the next row's quantity, and hide that row. A pin that goes from one ARM to another is no difference, even with `--under ARM`. The slip GX-23100 is compared like any serial number.

### What else was tried, with nothing wrong
- 20,000 random lists against an independent model of README.md's rules, across whole comparisons, `--under` and orders. They had repeated and nested subassemblies, paper groupings, fractions, zeros and level 0 lines.
- Odd quantities and levels; empty, doubled, UTF-16, Latin-1 and CR-only files; other stray quotes; and control, invisible and non-Latin characters in the table and in CSV.
- Odd values of PART and of serial numbers, a link, a folder, the program's own output as input, and a full or closed output.
- A million lines, which took 3.5 to 6 seconds and up to 1.5 GB; 100,000 fractions with mixed denominators; 1,000 levels of 0.35; and a cell of 10 MB.

## 2027-01-08, second review, at af673a4
Two more bugs, both seen in the built program, and both smaller than those above. The code hasn't changed since that review, so bugs 1 and 2 stand.

### Bug 3: with CRLF, a part number that wraps in its cell is another part, and is bought though it only moved
It takes a line break in the middle of a part number, so it should be rare.

    level,part,description,quantity,unit,from,to,phantom
    1,A,Arm,1,ea,,,
    2,"SEAL
    7",Seal,2,ea,,1,
    1,B,Body,1,ea,,,
    2,SEAL 7,Seal,2,ea,2,,

**The right answer** to `partsdiff list.csv 1 2` has SEAL 7 as `moved`, NET 0, which is what's printed when the lines end in LF. NOTES.md says that part numbers ignore what can't be seen, and the kind of space. Nobody can see which line ending a file has, so it shouldn't change what's bought.

**The program**, once every LF is a CRLF, has `SEAL 7` as `added`, +2, and `SEAL  7`, with two spaces, as `removed`. `--order` buys 2. Both exit 0.

### Bug 4: one stray quote is blamed on a later line that has nothing wrong with it
The only mistake here is the ditto mark on line 3.

    level,part,description,quantity,unit,from,to,phantom
    1,BODY,Body,1,ea,,,
    1,S1,",2,ea,,,
    1,LED,LED module,1,ea,2,,
    1,WIRE,"Wire, 0.5 mm",2,m,,,

**The right answer** to `partsdiff list.csv 1 2` is a refusal at line 3, which is what's given if line 5 has no quotes. Rule 7 says that a list is refused "with the line at fault", and NOTES.md that it's the first mistake that's reported. Its rule on rows of several lines covers only valid CSV, so it makes no exception for this.

**The program** exits 1 with `line 5: there's text after a cell's closing quote`. It names whichever line next has a quoted cell, however far on: with 900 rows between, it said line 903. A planner who deletes that line just gets the next one blamed. An inch mark that wasn't doubled, as in `"Tube 5""`, does the same, and so does a ditto mark on line 3 of samples/gastroscope.csv.

### For the owner to decide
Each of these is as README.md or NOTES.md allows. I tried each, and it could hurt a planner with no warning.
- **Should ranges that share only their changeover serial number get a warning?** If a seal is at the top `to` 1500, and in TIP `from` 1500, unit 1500 has both. The order from 1400 to 1500 buys 2 seals that were meant only to move.
- **Does an export ever list a subassembly's parts under just one of its lines?** Say ARM has a line for 1 up to serial 1, then a line for 2 from serial 2, and its 3 pins follow once. The first unit then has no pins, so the order buys 6, and not 3. Lines that disagree are refused only within the second unit.
- **Should a description come from a line that's in the unit?** With `Wire 0.4 mm` up to serial 9 and `Wire 0.5 mm` from 20, under one part number, the order from 15 to 20 says to buy `Wire 0.4 mm`.
- **Does an export ever write 0 for an open end?** A line with 0 under `from` and `to` applies to serial 0 alone. A part that was added beneath it gave `The two builds are the same.`
- **Should README.md say to import the amounts in `--csv` as text too?** It says so only of part numbers and descriptions. A QUANTITY can be `1/3`, which a spreadsheet may take for a date. I had none to try.
- **Should a soft hyphen count as a hyphen?** Text that's copied from a PDF can have one in a hyphen's place. It's dropped, so a `SCR-1` that only moved is bought, as `SCR1`.

### What else was tried, with nothing wrong
- Every way to put one or two stray quotes into a list that also has honest quoted cells (14,027 lists). None changed an amount or hid a row.
- 8,000 lists with one known mistake, of 16 kinds, among blank rows, cells of several lines, CRLF and a byte-order mark. The line and exit code were right in all but bug 4's case.
- Both samples cut at every byte, with no panic. Every space, control and format character around a part number, and both encodings of every letter that has two.
- A named pipe, `/dev/stdin`, slow and non-blocking pipes, closed standard streams, stopping and continuing the process, a file replaced during the run, odd file names, and odd forms of the options.
- 200,000 lines with non-Latin part numbers and descriptions of two lines, or with a mistake at either end; 16,384 columns; a million blank rows; and two ready-made copies of 100,000 parts. Each took under 2 seconds.
- Thousands of unlike denominators for one part. It's quick, but the one long total pads every row, so 16,000 such lines printed 584 MB in 6 seconds. I doubt that a real list has them.
