# partsdiff

partsdiff tells a repair planner how two instruments of the same product differ. It reads the product's parts list and takes two serial numbers. Then it lists the parts that were added, removed, changed in number or moved. It can also compare just one subassembly, or print an order for what's needed to turn one instrument into the other.

This page uses four words in a particular way.
- A **unit** is one assembled instrument, which a serial number identifies. The list's `unit` column and the answer's UNIT column are different, and hold a unit of measure, such as `ea` or `m`.
- A **paper grouping** is a line that only gathers other lines, such as a kit, and that nobody can hold in their hand. The list has a yes for it under `phantom`. It's never shown, but the parts in it count, multiplied by its quantity.
- A line, part or subassembly is **real** if it isn't a paper grouping.
- A part's **place** is the part number of the nearest real subassembly above it. If there's none, the part is "at the top".

## Comparing two units
Run these commands in the project's folder, to build the program and see a sample list.

    stet build -o tmp/partsdiff
    cat samples/gastroscope.csv

The sample is the parts list of a gastroscope.

    level,part,description,quantity,unit,from,to,phantom
    0,GX-200,Video gastroscope,1,ea,GX-1000,,
    1,BODY-10,Control body,1,ea,,,
    2,KIT-ANG,Angulation kit,2,ea,,,yes
    3,WIRE-05,"Pull wire, 0.5 mm",2.35,m,,GX-1499,
    3,WIRE-05,"Pull wire, 0.5 mm",2 1/3,m,GX-1500,,
    3,SCR-M1,Screw M1 x 3,2,ea,,,
    2,SEAL-7,O-ring,2,ea,,GX-1499,
    1,TIP-30,Distal tip,1,ea,,,
    2,LENS-140,Objective lens,1,ea,,,
    2,GUIDE-2,Light guide,2,ea,,GX-1999,
    3,FIBER-1,Fiber bundle,1.6,m,,,
    3,SCR-M1,Screw M1 x 3,1,ea,,,
    2,LED-4,LED module,2,ea,GX-2000,,
    3,SCR-M1,Screw M1 x 3,2,ea,,,
    1,PLUG-20,Connector,1,ea,,,
    2,SEAL-7,O-ring,2,ea,GX-1500,,

Each line belongs under the nearest earlier line with a lower level, and its quantity is for one of that line. So the two light guides hold 3.2 m of fiber between them. A line applies only to the serial numbers between its `from` and its `to`, and when it doesn't apply, nothing beneath it does either.

To compare two units, give the list and their serial numbers.

    tmp/partsdiff samples/gastroscope.csv GX-1042 GX-2310

That prints:

    CHANGE   PART          BEFORE  AFTER    NET  MOVED  UNIT  DESCRIPTION
    added    LED-4              0      2     +2         ea    LED module
               in TIP-30        0      2
    removed  FIBER-1          3.2      0   -3.2         m     Fiber bundle
               in GUIDE-2     3.2      0
    removed  GUIDE-2            2      0     -2         ea    Light guide
               in TIP-30        2      0
    changed  SCR-M1             6      8     +2      2  ea    Screw M1 x 3
               in GUIDE-2       2      0
               in LED-4         0      4
    changed  WIRE-05          4.7   14/3  -1/30         m     Pull wire, 0.5 mm
               in BODY-10     4.7   14/3
    moved    SEAL-7             2      2      0      2  ea    O-ring
               in BODY-10       2      0
               in PLUG-20       0      2

    1 added, 2 removed, 2 changed, 1 moved

The later unit has LED modules instead of light guides, and its O-rings have moved to the connector. KIT-ANG is a paper grouping, so the place of its wire is BODY-10.
- BEFORE and AFTER are the part's totals for the whole unit, in the order that you gave the serial numbers.
- NET is AFTER minus BEFORE. Only a part with a positive NET is ever something to buy.
- MOVED is how much of the part left one place and turned up in another.
- The rows under each part are the places whose share of it differs.

If nothing differs, the only output is `The two builds are the same.`

The exit code is 0 after a comparison or an order, 1 for a mistake in the list, 2 for a wrong argument or a file that can't be read, and 3 if the output couldn't be written.

## One subassembly
`--under PART` narrows the comparison to what's beneath that subassembly, at any depth.

    tmp/partsdiff --under TIP-30 samples/gastroscope.csv GX-1042 GX-2310

That prints:

    CHANGE   PART          BEFORE  AFTER   NET  MOVED  UNIT  DESCRIPTION
    added    LED-4              0      2    +2         ea    LED module
               in TIP-30        0      2
    removed  FIBER-1          3.2      0  -3.2         m     Fiber bundle
               in GUIDE-2     3.2      0
    removed  GUIDE-2            2      0    -2         ea    Light guide
               in TIP-30        2      0
    changed  SCR-M1             2      4    +2      2  ea    Screw M1 x 3
               in GUIDE-2       2      0
               in LED-4         0      4

    1 added, 2 removed, 1 changed, 0 moved

A line is beneath PART if any real line above it has that part number, so every copy counts. BEFORE, AFTER and the places count what's beneath PART, and quantities still multiply from the top. PART may be in only one of the units. If nothing beneath it differs, the only output is `The two builds are the same under PART.`

**What came in with its subassembly is never something to buy.** If a part's amount in a place rises beneath PART, and its amount in that same place falls in the rest of the unit, the smaller of the rise and the fall *came in with its subassembly*. When AFTER exceeds BEFORE, NET is the gain less all that came in that way, and never below 0.

A positive NET is also never more than the whole unit's, so under PLUG-20 the sample's SEAL-7 is `moved`, with BEFORE 0, AFTER 2 and NET 0. The rest of a gain counts as MOVED. A part that moved out has a negative NET, though the unit may still need it elsewhere.

The exit code is 2 if neither unit has PART as a real part, if `--order` is given too, or if `--under` is given more than once, even with the same PART.

## An order
If you bought every positive NET, you might buy a camera, and then buy the board and sensor that came inside it. `--order` prints what to get to turn the first unit into the second, with nothing bought twice. **All of the first unit's parts count as reusable,** even those inside a removed subassembly.

    tmp/partsdiff --order samples/colonoscope.csv CF1500 CF2100

That prints:

    ACTION    PART    QUANTITY  NET  INSIDE  UNIT  DESCRIPTION
    buy       CMOS-2         1    1       0  ea    CMOS camera
    buy       COAX-1       0.2    2     1.8  m     Coax
    buy       SCR-1          1    1       0  ea    Screw
    build     HEAD-2         1    1       0  ea    Camera head
    included  CAP-1          0    6       6  ea    Capacitor
    included  PCB-2          0    1       1  ea    Sensor board
    included  SENS-2         0    1       1  ea    Sensor

    3 to buy, 1 to build, 3 included

Each part with a positive NET has a row. A line's *contents* are the total of each real part beneath it in the second unit, at any depth, for one of it.
- INSIDE is how much of the part arrives in the contents of the `buy` rows. It may be more than NET.
- QUANTITY is NET minus INSIDE, or 0 if that's negative.
- ACTION is `included` if QUANTITY is 0. Otherwise it's `build` for a part that has contents and isn't marked `whole`, and `buy` for the rest.

A part with a positive NET must have the same contents on all its real lines in the second unit, and the same mark if it has contents. Otherwise no order is printed, the exit code is 1, and the message names the earliest line that disagrees with its part's first.

`--order --csv` writes the same cells for purchasing: a header in lower case and then the rows, each ending in LF, with no count. A cell is quoted only if it holds a comma or a quote. `--csv` needs `--order`.

## The parts list
The list is a UTF-8 file of comma-separated values for one product. To read it from standard input, give `-` as its name. The header names each of these columns once, in any order and any case. A heading ignores what can't be seen, as a part number does. Only `description` and `whole` may be left out. Other columns are ignored, even a near miss such as `whole?`, and may share a name.

| Column | What it holds |
|-|-|
| `level` | 1 for a part of the instrument, 2 for a part of that, and so on. `..2` also works. The first line may be the instrument itself, at level 0. |
| `part` | The part number. Each line break (LF, CRLF or CR) inside it counts as one space, as it does in a unit of measure or in PART. |
| `description` | Any text. Each line break (LF, CRLF or CR) inside it is printed as one space. |
| `quantity` | How much goes into one of the part above, as `4`, `0.35`, `1/3` or `2 1/2`. At level 0 it has to equal 1, or be blank, which means 1. |
| `unit` | The unit of measure, such as `ea` or `m`, or blank. A part has the same one on all of its lines. |
| `from`, `to` | The first and last serial numbers that the line applies to. A blank leaves that end open. |
| `phantom` | `yes` (or `y`, `true`, `x`, `1`) for a paper grouping. Otherwise blank (or `no`, `n`, `false`, `0`). |
| `whole` | Yes for a part that's bought ready-made, with everything beneath it, in the same words as `phantom`. A paper grouping can't be whole. The mark never changes a comparison. |

A serial number is digits, after a prefix such as `GX-` if the product has one. NOTES.md has the finer rules.

## Limits
- **A cell of several lines can't have many commas.** Two stray quotes, such as ditto or inch marks, make one cell of all the lines between them. So a cell is refused if it holds a line break (LF, CRLF or CR) and also at least as many commas as separate the header's cells (seven, for eight columns). That goes for every column, even an ignored one, and for the header. An honest cell of that shape is refused too, so take out its line breaks or some of its commas. Stray quotes can still get through if the rows that they join also have the wrong number of cells.
- **More than two stray quotes can hide a row, with exit code 0.** That happens when two rows each end in `",","`, as they do with ditto marks in their last three columns. The second row is read as part of the first, so the answer leaves it out.
- **Two copies of a subassembly are one place.** A place is only a part number, so if a pin goes from the left copy to the right one, that's no difference.
- **The NETs of several subassemblies needn't add up to the unit's, so buy from `--order`.** If two loose screws leave BODY while TIP and PLUG each gain two, the list can't say which got them, so `--under` shows +2 for both.
- **Part numbers that differ visibly are different parts,** even by a dash for a hyphen, a doubled space, case or alphabet, such as a Cyrillic А for an A. One is shown as added, and the other as removed.
- **A file that's cut off after a row can't be detected.** The rows that are there are compared.
- **A serial number that was never built can't be detected.** It's compared like any other, if the list has parts for it.
- **An order is slow if a needed subassembly is both repeated and thousands of levels deep,** since each copy's contents are added up at every level. 200,000 lines of copies took half a second at 10 levels, and 3 seconds at 100. Two copies of 5,000 levels took 4 seconds.
- **The list is held in memory.** A million lines took about 6 seconds and 1.3 GB.
- **`--csv` doesn't guard against formulas.** A spreadsheet may run a part number or a description that starts with `=`, so import those columns as text.

## What's proved, and what's tested
The arithmetic is proved: which lines are in a unit, their exact totals, what differs, and what there is to buy. The messages, the layout of the answer and most reasons for refusing a list are only tested. The sections below give the details for each step.

A proof covers every input, on any run that doesn't crash with a panic. The proofs rely on Stet's libraries for big numbers, CSV and trimming spaces.

### Reading the list
These are proved:
- **No row of CSV is skipped.** An accepted list is all valid CSV, and each row after the header that isn't blank becomes one line, in order. The line has that row's level, part, quantity, range, and phantom and whole marks, which aren't both yes.
- **No cell looks like joined rows.** No cell of an accepted list, even in the header or an ignored column, has both a line break and as many commas as separate the header's cells.
- **The header has the right columns.** Apart from the rule above, it's accepted exactly when it names each of the nine columns once, though `description` and `whole` may be left out. Other names make no difference, even if they repeat. A heading is read as a part number is, apart from case.
- **The list is for one instrument.** Only its first line can be at level 0, and that line's quantity equals 1, or is a blank that's read as 1. No other blank quantity is accepted.
- **Quantities are read exactly.** That holds for a whole number, decimal, fraction or mixed number of any length. No other text is read as a quantity.
- **A part number in plain ASCII is kept** as it's written, apart from the spaces around it.

These are only tested:
- A correct list is accepted, and a list with any other mistake is refused, such as two prefixes, or two units of measure for one part.
- The rule on joined rows stops two stray quotes from hiding a row. Limits, above, says when it doesn't.
- Part numbers that differ only invisibly are one part, and such headings are one column.
- A line break in a part number or a unit of measure is one space, and LF and CRLF give the same comparison and order.

### Finding the two units
These are proved, for comparisons, `--under` and orders alike:
- **They're the units that you named,** in that order. A serial number is read as a prefix and the value of all its final digits.
- **Wrong serial numbers are refused.** The two are accepted exactly when they have the same prefix, which is the list's if it has one, and each unit has a part besides the instrument itself.
- **The levels make the structure.** A line belongs under the nearest earlier line with a lower level, and its place is the nearest real subassembly above it.
- **The right lines count.** When a line doesn't apply to a serial number, nothing beneath it does. Each real line that applies is counted once, unless its quantity comes to zero. A paper grouping is never counted as a part.
- **Quantities multiply exactly** down the levels.

Finding the list's prefix is only tested. So is passing on the arguments as you typed them.

### Comparing whole units
These are proved:
- **Every difference is listed once, and nothing else is.** That goes for each part whose total or amount in some place differs, and for each place where it differs. The totals and those amounts are exact.
- **Moving a part buys nothing.** A listed part whose total is the same counts as moved, with nothing to buy. A part that the first unit has anywhere never counts as added.
- **NET is exactly what you need.** If you have the first unit's parts, buy each positive NET and set aside each negative one, you have just what the second needs. No part is both bought and set aside.
- **MOVED is what both left and arrived.** It's the smaller of all that left a part's places and all that arrived in them, and is never more than either unit has.

### Comparing one subassembly
These are proved:
- **The right lines are compared.** They're exactly those of each unit that have a real line of PART above them, with their quantities from the top.
- **Every difference beneath PART is listed once, and nothing else is,** with exact totals and places, as for whole units.
- **What there is to buy follows the rule.** It's the subassembly's gain less all that came in with its subassembly, or the whole unit's gain if that's smaller, and never below 0. MOVED is all that arrived in the part's places, less that amount.
- **Moving a part in buys nothing.** A part is neither something to buy nor added if the whole unit needs no more of it. Nor is it if each place that gains it beneath PART holds no more of it in the whole unit, whatever other places gain.
- **A missing PART is refused.** Once two units are accepted, that happens exactly when neither has it as a real part.

How spaces, line breaks and invisible characters are handled in the PART that you typed is only tested.

### Ordering
These are proved:
- **The order follows the rules above.** Each part with a positive NET is in it once, with exactly that NET, INSIDE, QUANTITY and ACTION, and no other part is.
- **You're never short.** The first unit's parts, with what's bought, what arrives inside it and what's built, cover all that the second unit needs.
- **Nothing is bought twice.** Making any one QUANTITY smaller would leave you short of that part, and no QUANTITY exceeds its part's NET.
- **Lines that disagree are refused.** Once two units are accepted, their order is refused exactly when a line of a part with a positive NET disagrees with that part's first line. The earliest such line is the one at fault.

### Printing the answer
These are proved:
- **A refusal prints no answer,** whether it's of the list, a serial number, PART or the order.
- **Nothing is rounded.** A quantity that's written reads back as the same amount.
- **A comparison's row has the exact amounts** under BEFORE, AFTER and MOVED. For whole units, NET is AFTER minus BEFORE, with its sign. With `--under`, it's what there is to buy, or else any fall from BEFORE to AFTER, or else 0.
- **An order's row has exactly what was worked out** under ACTION, PART, QUANTITY, NET and INSIDE.

That reducing a fraction leaves no remainder is checked on every call.

These are only tested:
- Every row is printed, in the right order, as a table or as CSV.
- A row has the right word under CHANGE, place, unit of measure and description, and the counts below the table are right.
- A fraction is in lowest terms, and a decimal is written whenever one is exact.
- Each refusal has the right message, line number and exit code.

### How it's tested
Besides examples that are written by hand, the tests compare the whole command with a plain model on generated lists, with and without `--under`. Those lists have level 0 lines, prefixes, units of measure, descriptions, invisible characters, cells that wrap, ignored columns, blank rows, mistakes, and serial numbers that are refused. Orders have a model of their own, whose lists have repeated and nested subassemblies, and lines that disagree. All three jobs are also run on lists of 200,000 lines and of 100,000 levels.

To run the proofs and then all of the tests, use these commands.

    stet prove --thorough
    stet test --thorough --scripts
