# Reviews

## 2027-01-08, at d7f4c47
Two bugs, both seen in the built program.

### Bug 1: ditto marks in three columns make a row vanish, with exit 0
Every row here has the header's 11 cells, and the ditto marks are all in ignored columns.

    level,part,description,quantity,unit,from,to,phantom,supplier,material,finish
    1,BODY,Body,1,ea,,,,Acme,Steel,Plain
    1,PIN,Pin,2,ea,,,,",","
    1,SCR,Screw,4,ea,2,,,",","

**The right answer** to `partsdiff list.csv 1 2` is a refusal at line 3, with exit 1, as it is for ditto marks in one column. Rule 7 says that I never get a comparison of only some of a list. Rule 10 and README.md allow one exception, for rows with the wrong number of cells, and these aren't such rows. Without the ditto marks, SCR is `added`, +4.

**The program** prints `The two builds are the same.`, and with `--order`, `There is nothing to order.` Both exit 0. It does the same with CRLF, and with four marks in all, when PIN's row ends in `Acme,",Black`.

It can also buy a part that only moved, against SPEC.md. With these rows under the same header, SCR is `added`, +4, and `--order` buys 4. Without the ditto marks, it's `moved`, NET 0.

    1,BODY,Body,1,ea,,,,Acme,Steel,Plain
    2,PIN,Pin,2,ea,,,,",","
    2,SCR,Screw,4,ea,,1,,",","
    1,TIP,Tip,1,ea,,,,Acme,Steel,Plain
    2,SCR,Screw,4,ea,2,,,Acme,Steel,Plain

### Bug 2: `--under` shows parts that moved in as added, if another subassembly needs more of them
The LED module moves from BODY to TIP with its two screws. Separately, PLUG gains two screws.

    level,part,description,quantity,unit,from,to,phantom
    1,BODY,Body,1,ea,,,
    2,LED,LED module,1,ea,,1,
    3,SCR,Screw,2,ea,,,
    1,TIP,Tip,1,ea,,,
    2,LED,LED module,1,ea,2,,
    3,SCR,Screw,2,ea,,,
    1,PLUG,Plug,1,ea,,,
    2,SCR,Screw,2,ea,2,,

**The right answer** to `partsdiff --under TIP list.csv 1 2` has SCR as `moved`, 0 to 2, NET 0, MOVED 2, which is what's printed without the last line. README.md says "A part that moved in from elsewhere isn't something to buy", and so does the first answer in NOTES.md. The whole comparison agrees that the only new screws are in PLUG, and `--under LED` finds no difference.

**The program** has SCR as `added`, NET +2, with nothing under MOVED. `--under PLUG` says +2 as well, so a planner who looks at both buys 4, where the unit needs 2.

That answer does follow README.md's arithmetic (NET is never more than the whole unit's), and meets the claims. So the arithmetic falls short of the promise beside it. If the owner wants the arithmetic, or the ticket read literally, it's the promise and rule 5 that need rewording.

### For the owner to decide
Each of these is as README.md or NOTES.md allows. I tried each, and it could hurt a planner with no warning.
- **Should a near miss for the `whole` column be refused?** Headed `whole?`, or `whole` with a zero-width space, it's ignored. The order then says to build a ready-made camera and buy its sensor.
- **Should `--under` call an unrelated gain a move?** If TIP's wire grows from 1 m to 1.5 m while BODY's shrinks by 0.5 m, it's `moved`, NET 0. A planner who opens only the tip gets no wire.
- **Should a part that moved out be `removed`?** `--under BODY-10` on the gastroscope shows SEAL-7 as removed, -2, with nothing under MOVED, though PLUG-20 needs both seals.
- **Should an order buy a part inside a ready-made assembly?** If a `whole` camera keeps its part number and its sensor changes, the order buys the bare sensor.
- **Should a file with no final line break get a warning?** README.md names a cut after a row, but one inside the last cell passes too. With `quantity` as the last column, 12 cut to 1 gives NET -11.
- **Should `--under` twice be refused?** The last one wins, and the table doesn't say which subassembly it's for.
- **Are these limits in README.md still acceptable?** Ditto marks in the short row `1,S1,",2,ea` and the next row give S1 the next row's quantity, and hide that row. A pin that goes from one ARM to another is no difference, even with `--under ARM`. The slip GX-23100 is compared like any serial number.

### What else was tried, with nothing wrong
- 20,000 random lists against an independent model of README.md's rules, across whole comparisons, `--under` and orders. They had repeated and nested subassemblies, paper groupings, fractions, zeros and level 0 lines.
- Odd quantities and levels; empty, doubled, UTF-16, Latin-1 and CR-only files; other stray quotes; and control, invisible and non-Latin characters in the table and in CSV.
- Odd values of PART and of serial numbers, a link, a folder, the program's own output as input, and a full or closed output.
- A million lines, which took 3.5 to 6 seconds and up to 1.5 GB; 100,000 fractions with mixed denominators; 1,000 levels of 0.35; and a cell of 10 MB.
