// These tests run the real main on a simulated machine.
import server/scenarios { CommandResult, run_command, start_command, write_file }
import ./tests/model { Disguise, Item, Level, Mistake, Part, SerialNumber, Sheet, Typed }
import ./tests/order_model { Design }

const sample: Str = embed "../samples/gastroscope.csv"
const sample_report: Str = embed "../samples/gastroscope.out"
const tip_report: Str = embed "../samples/distal-tip.out"
const order_sample: Str = embed "../samples/colonoscope.csv"
const sample_order: Str = embed "../samples/colonoscope.out"
const header = "level,part,quantity,unit,from,to,phantom\n"
const described = "level,part,description,quantity,unit,from,to,phantom\n"
const marked = "level,part,description,quantity,unit,from,to,phantom,whole\n"

fn with_tool(scene: fn()) {
  scenarios.run(main, autostart: false, files: [("in", sample)], scene)
}

fn refused(exit_code: u8, message: Str) -> CommandResult {
  CommandResult { exit_code, stderr: "partsdiff: {message}\n" }
}

fn printed(lines: [Str]) -> CommandResult { CommandResult { stdout: lines.join("\n") + "\n" } }

test "the sample is compared, from a file or standard input" with scenarios {
  with_tool(() => {
    expect run_command("in GX-1042 GX-2310") == CommandResult { stdout: sample_report }
    expect run_command("- GX-01042 GX-2310", input: sample)
      == CommandResult { stdout: sample_report }
    expect run_command("in GX-1000 GX-1499")
      == CommandResult { stdout: "The two builds are the same.\n" }
  })
}

test "a spreadsheet's export is compared from the later serial number to the earlier"
    with scenarios {
  list = [
    "\u{feff}Part,Level,Quantity,Unit,From,To,Phantom,Description",
    "BEND,.1,2,ea,,,,Bending section",
    "KIT,..2,3,ea,,,Y,Kit",
    "SET,...3,1/2,ea,,,x,Set",
    "WIRE,....4,2 1/2,m,,GX-9,,Wire",
    "WIRE,....4,0.1,M,GX-010,,,",
    "CLIP,..2,1,ea,GX-10,,,Clip",
    "PIN,...3,4,ea,GX-1,,,Pin",
    "PIN,.1,8,ea,,GX-9,,",
  ].join("\r\n")
  with_tool(() => {
    expect run_command("- GX-0010 GX-9", input: list + "\r\n") == printed([
      "CHANGE   PART          BEFORE  AFTER   NET  MOVED  UNIT  DESCRIPTION",
      "removed  CLIP               2      0    -2         ea    Clip",
      "           in BEND          2      0",
      "changed  WIRE             0.3    7.5  +7.2         m     Wire",
      "           in BEND        0.3    7.5",
      "moved    PIN                8      8     0      8  ea    Pin",
      "           in CLIP          8      0",
      "           at the top       0      8",
      "",
      "0 added, 1 removed, 1 changed, 1 moved",
    ])
  })
}

test "overlapping lines add up to what a paper grouping held, and a 0 adds nothing" with scenarios {
  rows = """
    1,KIT,Kit,2,ea,,1,yes
    2,PIN,Pin,3,ea,,,
    1,PIN,Pin,4,ea,2,,
    1,PIN,Pin,2,ea,2,5,
    1,CAP,Cap,0,ea,2,,
    2,SEAL,Seal,1,ea,,,
    """
  with_tool(() => {
    expect run_command("- 1 2", input: described + rows)
      == printed(["The two builds are the same."])
  })
}

test "a subassembly that moves takes its parts with it" with scenarios {
  list = header + "1,A,1,,,,\n2,SUB,1,,,1,\n3,PIN,4,,,,\n1,B,1,,,,\n2,SUB,1,,2,,\n3,PIN,4,,,,\n"
  with_tool(() => {
    output = run_command("- 1 2", input: list).stdout
    expect output.ends_with("0 added, 0 removed, 0 changed, 1 moved\n")
    expect output.contains("SUB") and not output.contains("PIN")
  })
}

test "a serial number that isn't this product's is refused" with scenarios {
  with_tool(() => {
    expect run_command("in GX-999 GX-2310") == refused(2, "the list has no parts for 'GX-999'")
    expect run_command("in GX-1042 HX-2310")
      == refused(2, "the serial number 'HX-2310' doesn't have the list's prefix, 'GX-'")
    expect run_command("in GX-1042 new")
      == refused(2, "the serial number 'new' doesn't end in a digit")
  })
}

test "the instrument's own line isn't one of its parts" with scenarios {
  list = header + "0,SCOPE,1,,,,\n1,BODY,1,,1000,,\n2,PIN,4,,,,\n"
  with_tool(() => {
    for serials in ["999 1000", "1000 999", "999 998"] {
      expect run_command("- {serials}", input: list)
        == refused(2, "the list has no parts for '999'")
    }
  })
}

test "the two serial numbers need one prefix, even if the list names none" with scenarios {
  list = header + "1,A,1,,,,\n"
  with_tool(() => {
    expect run_command("- GX1 HX2", input: list)
      == refused(2, "the serial numbers 'GX1' and 'HX2' have different prefixes")
    expect run_command("- GX1 GX2", input: list)
      == CommandResult { stdout: "The two builds are the same.\n" }
  })
}

test "an order and a subassembly need this product's serial numbers too" with scenarios {
  prefixed = described + "1,BODY,Body,1,ea,,,\n1,PIN,Pin,2,ea,GX-2,,\n"
  late = described + "0,GX,Gastroscope,1,ea,,,\n1,BODY,Body,1,ea,1000,,\n2,PIN,Pin,4,ea,,,\n"
  with_tool(() => {
    expect run_command("--order - GX-1 HX-2", input: prefixed)
      == refused(2, "the serial number 'HX-2' doesn't have the list's prefix, 'GX-'")
    expect run_command("--under SLIP - 1000 999", input: late)
      == refused(2, "the list has no parts for '999'")
  })
}

test "a mistake is refused, even on a line that neither unit uses" with scenarios {
  with_tool(() => {
    expect run_command("- 1 2", input: header + "1,A,1,,,,\n1,,1,,50,,\n")
      == refused(1, "line 3: the part number is blank")
    write_file("latin1", concat([header, "1,A,1,,,,\n1,", [0xd8], ",1,,50,,\n"]))
    expect run_command("latin1 1 2") == refused(1, "line 3: the text isn't UTF-8")
  })
}

test "a mistake's line number counts the blank rows above it" with scenarios {
  two_units = "1,WIRE,Wire,1,m,,,\n\n1,WIRE,Wire,500,mm,50,,\n3,PIN,Pin,1,ea,,,\n"
  short_row = "1,BODY,Body,1,ea,,,\n,,\n1,PIN,Pin,2,ea,2,\n"
  with_tool(() => {
    expect run_command("- 1 2", input: described + two_units)
      == refused(1, "line 4: WIRE has the unit 'mm' here, and 'm' on an earlier line")
    expect run_command("- 1 2", input: described + short_row)
      == refused(1, "line 4: a row has a different number of cells than the header")
  })
}

fn refused_as_joined(line: Int) -> CommandResult {
  cause = "a cell has a line break and a whole row's worth of commas"
  refused(1, "line {line}: {cause}, so a stray quote may have joined several lines")
}

test "two ditto marks don't hide the part between them" with scenarios {
  rows = """
    1,BODY,Screwed body,1,ea,,,
    1,S1,",2,ea,,,
    1,LED,LED module,1,ea,2,,
    1,S2,",4,ea,,,
    """
  with_tool(() => {
    expect run_command("- 1 2", input: described + rows) == refused_as_joined(3)
  })
}

test "two ditto marks don't hide a part in rows that end in a CR" with scenarios {
  rows = "1,BODY,Body,1,ea,,,\n1,S1,\",2,ea,,,\r1,LED,LED module,1,ea,2,,\r1,S2,\",4,ea,,,\n"
  with_tool(() => {
    expect run_command("- 1 2", input: described + rows) == refused_as_joined(3)
  })
}

test "stray quotes in an ignored column are refused where their row begins" with scenarios {
  list = [
    "level,part,description,quantity,unit,from,to,phantom,note",
    `1,BODY,"Body,`,
    `black",1,ea,,,,`,
    `1,T1,Tube,1,m,,,,"bore 1/4`,
    `1,T2,Tube,1,m,2,,,bore 3/8"`,
  ].join("\r\n")
  with_tool(() => {
    expect run_command("- 1 2", input: list) == refused_as_joined(4)
  })
}

test "a stray quote in the header doesn't hide the first part" with scenarios {
  list = """
    level,part,description,quantity,unit,from,to,phantom,"note
    1,LED,LED module,1,ea,2,,,bore 1/4"
    1,BODY,Body,1,ea,,,,
    """
  with_tool(() => {
    expect run_command("- 1 2", input: list) == refused_as_joined(1)
  })
}

fn refused_for_quotes(begins: Int, shows: Int) -> CommandResult {
  mistake = "this row has a mistake in its quotes, which shows on line {shows}"
  refused(1, "line {begins}: {mistake}, where there's text after a cell's closing quote")
}

test "one ditto mark is refused at its own line, and not at the next quoted cell" with scenarios {
  rows = """
    1,BODY,Body,1,ea,,,
    1,S1,",2,ea,,,
    1,LED,LED module,1,ea,2,,
    1,WIRE,"Wire, 0.5 mm",2,m,,,
    """
  with_tool(() => {
    expect run_command("- 1 2", input: described + rows) == refused_for_quotes(3, 5)
  })
}

test "an inch mark that isn't doubled is refused at its own line" with scenarios {
  rows = """
    1,BODY,"Body,
    black",1,ea,,,

    1,T1,"Tube 5"",1,m,,,
    1,LED,LED module,1,ea,2,,
    1,WIRE,"Wire, 0.5 mm",2,m,,,
    """
  list = (described + rows).replace("\n", "\r\n")
  with_tool(() => {
    expect run_command("- 1 2", input: list) == refused_for_quotes(5, 7)
  })
}

test "an honest description may have a line break, or many commas" with scenarios {
  rows = [
    "1,BODY,Body,1,ea,,,",
    "1,CAP,\"C1,C2,C3,C4,\r\nC5,C6,C7\",7,ea,2,,",
    "1,RES,\"R1,R2,R3,R4,R5,R6,R7,R8,R9\",9,ea,2,,",
    "1,TIP,\"Distal\ntip\",1,ea,,1,",
  ]
  with_tool(() => {
    expect run_command("- 1 2", input: described + rows.join("\n")) == printed([
      "CHANGE   PART          BEFORE  AFTER  NET  MOVED  UNIT  DESCRIPTION",
      "added    CAP                0      7   +7         ea    C1,C2,C3,C4, C5,C6,C7",
      "           at the top       0      7",
      "added    RES                0      9   +9         ea    R1,R2,R3,R4,R5,R6,R7,R8,R9",
      "           at the top       0      9",
      "removed  TIP                1      0   -1         ea    Distal tip",
      "           at the top       1      0",
      "",
      "2 added, 1 removed, 0 changed, 0 moved",
    ])
  })
}

test "a part number and a unit may wrap in their cells, in a list with CRLF" with scenarios {
  rows = """
    1,A,Arm,1,ea,,,
    2,"SEAL
    7",Seal,2,ea,,1,
    2,OIL,Oil,1,"fl
    oz",,1,
    1,B,Body,1,ea,,,
    2,SEAL 7,Seal,2,ea,2,,
    2,OIL,Oil,1,fl oz,2,,
    """
  list = (described + rows).replace("\n", "\r\n")
  with_tool(() => {
    expect run_command("- 1 2", input: list) == printed([
      "CHANGE  PART    BEFORE  AFTER  NET  MOVED  UNIT   DESCRIPTION",
      "moved   OIL          1      1    0      1  fl oz  Oil",
      "          in A       1      0",
      "          in B       0      1",
      "moved   SEAL 7       2      2    0      2  ea     Seal",
      "          in A       2      0",
      "          in B       0      2",
      "",
      "0 added, 0 removed, 0 changed, 2 moved",
    ])
    expect run_command("--order - 1 2", input: list) == printed(["There is nothing to order."])
  })
}

// Each space here is inside quotes, so it can be a line break. Every column has one.
const spaced = """
  level,part,description,quantity,unit,from,to,phantom,"whole ","my note"
  "1 ","ARM 1",Arm,1,ea,,,,,"a note"
  2,"SEAL 7","O ring","2 1/2","fl oz",,"GX 1"," no",,
  1,CAM,Camera,1,ea,"GX 2",,,"yes ",
  2,"SEAL 7",,3,"fl oz",,,,,
  """

fn with_line_break(text: Str, at: Int) -> Text { "{text[..at]}\n{text[at + 1..]}" }

test "LF and CRLF give the same answer, wherever a list's cells wrap" with scenarios {
  set_time_limit(120s)
  spaces = List.filled_by(spaced.size, at => at).filter(at => spaced[at] == ' ')
  with_tool(() => {
    for index, first in spaces {
      for second in spaces[index..] {
        list = with_line_break(with_line_break(spaced, first), second)
        for options in ["", "--order", "--under 'ARM 1'"] {
          for gap in [" ", "\n", "\r\n"] {
            arguments = "{options} - 'GX{gap}1' 'GX{gap}2'"
            lf = run_command(arguments, input: list)
            crlf = run_command(arguments, input: list.replace("\n", "\r\n"))
            expect (list, crlf.exit_code, crlf.stdout) == (list, lf.exit_code, lf.stdout)
          }
        }
      }
    }
  })
}

test "a blank quantity at level 0 means one instrument" with scenarios {
  list = described + "0,GX,Gastroscope,,,,,\n1,BODY,Body,1,ea,,,\n1,PIN,Pin,2,ea,2,,\n"
  with_tool(() => {
    expect run_command("- 1 2", input: list) == printed([
      "CHANGE  PART     BEFORE  AFTER  NET  MOVED  UNIT  DESCRIPTION",
      "added   PIN           0      2   +2         ea    Pin",
      "          in GX       0      2",
      "",
      "1 added, 0 removed, 0 changed, 0 moved",
    ])
  })
}

test "a list for five instruments is refused" with scenarios {
  list = described + "0,GX,Gastroscope,5,ea,,,\n1,BODY,Body,1,ea,,,\n1,PIN,Pin,2,ea,2,,\n"
  with_tool(() => {
    expect run_command("- 1 2", input: list)
      == refused(1, "line 2: the instrument's own quantity is '5', and has to be 1 or blank")
  })
}

test "two ignored columns may share a name" with scenarios {
  list = """
    note,level,part,description,quantity,unit,from,to,phantom,Note
    x,0,GX,Gastroscope,1.000,ea,,,,y
    ,1,WIRE,Wire,1/3,m,,1,,old
    new,1,WIRE,Wire,0.5,m,2,,,
    """
  with_tool(() => {
    expect run_command("- 1 2", input: list) == printed([
      "CHANGE   PART     BEFORE  AFTER   NET  MOVED  UNIT  DESCRIPTION",
      "changed  WIRE        1/3    0.5  +1/6         m     Wire",
      "           in GX     1/3    0.5",
      "",
      "0 added, 0 removed, 1 changed, 0 moved",
    ])
  })
}

test "two descriptions are refused, though that column is optional" with scenarios {
  list = """
    level,part,description,quantity,unit,from,to,phantom,Description
    1,BODY,Body,1,ea,,,,Housing
    """
  with_tool(() => {
    expect run_command("- 1 2", input: list) == refused(1, "line 1: two columns have the same name")
  })
}

test "a paper grouping that's marked whole is refused, even if neither unit has it" with scenarios {
  list = marked + "1,BODY,Body,1,ea,,,,\n1,KIT,Kit,1,ea,5,,yes,yes\n2,SCR,Screw,2,ea,,,,\n"
  with_tool(() => {
    expect run_command("- 1 2", input: list)
      == refused(1, "line 3: a paper grouping can't be bought whole")
  })
}

test "a camera is ordered without the board and sensor that come inside it" with scenarios {
  with_tool(() => {
    expect run_command("--order - CF1500 CF2100", input: order_sample)
      == CommandResult { stdout: sample_order }
  })
}

test "a heading that was pasted with a zero-width space still names its column" with scenarios {
  pasted = "level\u{200b},part,de\u{ad}scription,quantity,unit,from,to,phantom,whole\u{200b}\n"
  rows = "1,BODY,Body,1,ea,,,,\n1,CAM,Camera,1,ea,2,,,yes\n2,SENS,Sensor,1,ea,,,,\n"
  with_tool(() => {
    for headings in [marked.replace("whole", "whole\u{200b}"), pasted] {
      expect run_command("--order --csv - 1 2", input: headings + rows) == printed([
        "action,part,quantity,net,inside,unit,description",
        "buy,CAM,1,1,0,ea,Camera",
        "included,SENS,0,1,1,ea,Sensor",
      ])
    }
  })
}

test "two headings that look like whole are refused" with scenarios {
  list = marked.replace("whole", "whole,\u{200b}Whole") + "1,BODY,Body,1,ea,,,,,\n"
  with_tool(() => {
    expect run_command("- 1 2", input: list) == refused(1, "line 1: two columns have the same name")
  })
}

test "with no marks, every new subassembly is built" with scenarios {
  rows = """
    1,ARM,Arm,1,ea,,,
    2,PIN,Pin,1,ea,,,
    1,ARM,Arm,1,ea,,,
    2,PIN,Pin,2,ea,2,,
    1,CAP,Cap,1,ea,2,,
    2,SEAL,Seal,1,ea,3,,
    1,LED,LED module,2,ea,2,,
    2,PIN,Pin,2,ea,,,
    """
  with_tool(() => {
    expect run_command("--order - 1 2", input: described + rows) == printed([
      "ACTION  PART  QUANTITY  NET  INSIDE  UNIT  DESCRIPTION",
      "buy     CAP          1    1       0  ea    Cap",
      "buy     PIN          6    6       0  ea    Pin",
      "build   LED          2    2       0  ea    LED module",
      "",
      "2 to buy, 1 to build, 0 included",
    ])
  })
}

const moved_seals = """
  1,GUIDE,Light guide,1,ea,,1,,yes
  2,SEAL,O-ring,2,ea,,,,
  1,PLUG,Connector,1,ea,,,,
  2,SEAL,O-ring,2,ea,2,,,
  """

test "a part that moves out of a removed subassembly isn't ordered" with scenarios {
  with_tool(() => {
    expect run_command("--order - 1 2", input: marked + moved_seals)
      == printed(["There is nothing to order."])
    expect run_command("--order --csv - 1 2", input: marked + moved_seals)
      == printed(["action,part,quantity,net,inside,unit,description"])
  })
}

test "lines that disagree refuse an order, but not a comparison" with scenarios {
  rows = """
    1,BODY,Body,1,ea,,,,
    1,LED,LED module,1,ea,2,,,yes
    2,SCR,Screw,2,ea,,,,

    1,LED,LED module,1,ea,2,,,yes
    2,SCR,Screw,3,ea,,,,
    """
  with_tool(() => {
    expect run_command("--order - 1 2", input: marked + rows)
      == refused(1, "line 6: LED has different contents here and on line 3, so it can't be ordered")
    expect run_command("- 1 2", input: marked + rows).exit_code == 0
  })
}

test "marks that disagree refuse an order as CSV, however the contents are split" with scenarios {
  rows = """
    1,BODY,Body,1,ea,,,,
    1,LED,LED module,1,ea,2,,,yes
    2,SCR,Screw,2,ea,,,,
    1,LED,LED module,3,ea,2,,,
    2,SCR,Screw,1,ea,,,,
    2,SCR,Screw,1,ea,,,,
    """
  mistake = "line 5: LED has different marks under 'whole' here and on line 3"
  with_tool(() => {
    expect run_command("--order --csv - 1 2", input: marked + rows)
      == refused(1, "{mistake}, so it can't be ordered")
  })
}

test "an order is written as CSV" with scenarios {
  rows = [
    "1,LED,LED module,1,ea,,1,,",
    `2,SCR,"Screw, 1/8""",2,ea,,,,`,
    "2,WIRE,\"Lead\rwire\",1/3,m,,,,",
    "1,SCR,,5,ea,,1,,",
    "1,WIRE,,0.5,m,2,,,",
    "1,LED,,2,ea,2,,,X",
    "2,SCR,,2,ea,,,,yes",
    "2,WIRE,,1/3,m,,,,",
    "1,TIP,Tip,2,ea,2,,,true",
    "2,LED,,1,ea,,,,1",
    "3,WIRE,,1/3,m,,,,",
    "3,KIT,Kit,2,ea,,,yes,",
    "4,SCR,,1,ea,,,,",
  ]
  with_tool(() => {
    expect run_command("--order --csv - 1 2", input: marked + rows.join("\n")) == printed([
      "action,part,quantity,net,inside,unit,description",
      "buy,LED,1,3,2,ea,LED module",
      "buy,TIP,2,2,0,ea,Tip",
      "buy,WIRE,0.5,1.5,1,m,Lead wire",
      `included,SCR,0,1,6,ea,"Screw, 1/8"""`,
    ])
  })
}

test "--csv is refused without --order" with scenarios {
  with_tool(() => {
    ran = run_command("--csv in GX-1042 GX-2310")
    expect ran.exit_code == 2 and ran.stdout == "" and ran.stderr.contains("--csv needs --order")
  })
}

test "only what's beneath the distal tip is compared" with scenarios {
  with_tool(() => {
    expect run_command("--under TIP-30 in GX-1042 GX-2310") == CommandResult { stdout: tip_report }
  })
}

test "every copy of a subassembly is compared, with quantities from the top" with scenarios {
  rows = """
    1,BEND,Bending section,2,ea,,,
    2,ARM,Arm,1,ea,,,
    3,PIN,Pin,3,ea,,1,
    3,PIN,Pin,4,ea,2,,
    3,SEAL,O-ring,1,ea,,1,
    3,CAP,Cap,1,ea,,,
    4,SEAL,O-ring,1,ea,2,,
    2,PIN,Pin,5,ea,,,
    1,ARM,Arm,1,ea,,,
    2,KIT,Wire kit,2,ea,,,yes
    3,WIRE,Pull wire,0.25,m,,1,
    3,WIRE,Pull wire,1/3,m,2,,
    2,PIN,Pin,1,ea,,,
    1,LABEL,Label,1,ea,2,,
    """
  with_tool(() => {
    expect run_command("--under ARM - 1 2", input: described + rows) == printed([
      "CHANGE   PART      BEFORE  AFTER   NET  MOVED  UNIT  DESCRIPTION",
      "changed  PIN            7      9    +2         ea    Pin",
      "           in ARM       7      9",
      "changed  WIRE         0.5    2/3  +1/6         m     Pull wire",
      "           in ARM     0.5    2/3",
      "moved    SEAL           2      2     0      2  ea    O-ring",
      "           in ARM       2      0",
      "           in CAP       0      2",
      "",
      "0 added, 0 removed, 2 changed, 1 moved",
    ])
  })
}

test "a copy inside another is compared, and a seal that moved out is removed" with scenarios {
  rows = """
    1,ARM,Arm,1,ea,,,
    2,SEAL,O-ring,2,ea,,1,
    2,ARM,Arm,2,ea,2,,
    3,PIN,Pin,3,ea,,,
    1,SEAL,O-ring,2,ea,2,,
    """
  with_tool(() => {
    expect run_command("--under ARM - 1 2", input: described + rows) == printed([
      "CHANGE   PART      BEFORE  AFTER  NET  MOVED  UNIT  DESCRIPTION",
      "added    ARM            0      2   +2         ea    Arm",
      "           in ARM       0      2",
      "added    PIN            0      6   +6         ea    Pin",
      "           in ARM       0      6",
      "removed  SEAL           2      0   -2         ea    O-ring",
      "           in ARM       2      0",
      "",
      "2 added, 1 removed, 0 changed, 0 moved",
    ])
  })
}

const new_led = """
  1,BODY,Body,1,ea,,,
  2,LAMP,Lamp,1,ea,,1,
  2,LED,LED module,2,ea,2,,
  3,PCB,Board,1,ea,,,
  4,DIODE,Diode,3,ea,,,
  """

test "a subassembly may be in only one of the units" with scenarios {
  with_tool(() => {
    expect run_command("--under LED - 1 2", input: described + new_led) == printed([
      "CHANGE  PART      BEFORE  AFTER  NET  MOVED  UNIT  DESCRIPTION",
      "added   DIODE          0      6   +6         ea    Diode",
      "          in PCB       0      6",
      "added   PCB            0      2   +2         ea    Board",
      "          in LED       0      2",
      "",
      "2 added, 0 removed, 0 changed, 0 moved",
    ])
    expect run_command("--under LED - 2 1", input: described + new_led).stdout
      .ends_with("0 added, 2 removed, 0 changed, 0 moved\n")
  })
}

test "a seal that only moved into a subassembly isn't something to buy" with scenarios {
  with_tool(() => {
    expect run_command("--under PLUG-20 in GX-1042 GX-2310") == printed([
      "CHANGE  PART          BEFORE  AFTER  NET  MOVED  UNIT  DESCRIPTION",
      "moved   SEAL-7             0      2    0      2  ea    O-ring",
      "          in PLUG-20       0      2",
      "",
      "0 added, 0 removed, 0 changed, 1 moved",
    ])
  })
}

const moved_led = """
  1,BODY,Body,1,ea,,,
  2,LED,LED module,1,ea,,1,
  3,SCR,Screw,2,ea,,,
  1,TIP,Tip,1,ea,,,
  2,LED,LED module,1,ea,2,,
  3,SCR,Screw,2,ea,,,
  1,PLUG,Plug,1,ea,,,
  2,SCR,Screw,2,ea,2,,
  """

test "screws that came in with their module aren't bought, though the plug gains two"
    with scenarios {
  with_tool(() => {
    expect run_command("--under TIP - 1 2", input: described + moved_led) == printed([
      "CHANGE  PART      BEFORE  AFTER  NET  MOVED  UNIT  DESCRIPTION",
      "moved   LED            0      1    0      1  ea    LED module",
      "          in TIP       0      1",
      "moved   SCR            0      2    0      2  ea    Screw",
      "          in LED       0      2",
      "",
      "0 added, 0 removed, 0 changed, 2 moved",
    ])
    expect run_command("--under PLUG - 1 2", input: described + moved_led).stdout
      .contains("added   SCR             0      2   +2")
  })
}

test "NET is the gain less what came in with its subassembly, and never below 0" with scenarios {
  rows = """
    1,BODY,Body,1,ea,,,
    2,PIN,Pin,2,ea,,1,
    2,LED,LED module,1,ea,,1,
    3,SCR,Screw,2,ea,,,
    3,WIRE,Wire,1/3,m,,,
    3,PIN,Pin,1,ea,,,
    3,CLIP,Clip,2,ea,,,
    1,TIP,Tip,1,ea,,,
    2,SCR,Screw,1,ea,,1,
    2,CLIP,Clip,1,ea,,1,
    2,CLIP,Clip,2,ea,,,
    2,LED,LED module,1,ea,2,,
    3,SCR,Screw,5,ea,,,
    3,WIRE,Wire,0.5,m,,,
    3,PIN,Pin,4,ea,,,
    3,CLIP,Clip,2,ea,,,
    1,PLUG,Plug,1,ea,,,
    2,SCR,Screw,5,ea,2,,
    2,WIRE,Wire,1,m,2,,
    2,CLIP,Clip,6,ea,2,,
    """
  with_tool(() => {
    expect run_command("--under TIP - 1 2", input: described + rows) == printed([
      "CHANGE   PART      BEFORE  AFTER   NET  MOVED  UNIT  DESCRIPTION",
      "changed  PIN            0      4    +1      3  ea    Pin",
      "           in LED       0      4",
      "changed  SCR            1      5    +2      3  ea    Screw",
      "           in TIP       1      0",
      "           in LED       0      5",
      "changed  WIRE           0    0.5  +1/6    1/3  m     Wire",
      "           in LED       0    0.5",
      "moved    CLIP           3      4     0      2  ea    Clip",
      "           in TIP       3      2",
      "           in LED       0      2",
      "moved    LED            0      1     0      1  ea    LED module",
      "           in TIP       0      1",
      "",
      "0 added, 0 removed, 3 changed, 2 moved",
    ])
  })
}

test "a subassembly that's the same or holds nothing is named by its part number" with scenarios {
  with_tool(() => {
    for typed in [" BODY-10 ", "BODY\u{2011}10\u{200b}"] {
      expect run_command("--under '{typed}' in GX-1500 GX-2310")
        == printed(["The two builds are the same under BODY-10."])
    }

    expect run_command("--under FIBER-1 in GX-1042 GX-2310")
      == printed(["The two builds are the same under FIBER-1."])
  })
}

test "a line break in PART is one space" with scenarios {
  with_tool(() => {
    for line_break in ["\n", "\r\n", "\r"] {
      expect run_command("--under 'ARM{line_break}1' - 1 2", input: header + "1,ARM 1,1,,,,")
        == printed(["The two builds are the same under ARM 1."])
    }
  })
}

test "all of the parts are beneath the instrument's own line" with scenarios {
  with_tool(() => {
    expect run_command("--under GX-200 in GX-1042 GX-2310")
      == CommandResult { stdout: sample_report }
  })
}

fn refused_as_absent(part: Str) -> CommandResult {
  refused(2, "neither unit has '{part}' as a real part")
}

test "a paper grouping, a slip or another unit's part isn't compared" with scenarios {
  with_tool(() => {
    for part in ["KIT-ANG", "TIP-3", "tip-30", ""] {
      expect run_command("--under '{part}' in GX-1042 GX-2310") == refused_as_absent(part)
    }

    expect run_command("--under LED-4 in GX-1042 GX-1600") == refused_as_absent("LED-4")
  })
}

test "a refused list or serial number is reported before the subassembly" with scenarios {
  list = described + new_led + "\n1,GLUE,Adhesive,some,ml,,,\n"
  with_tool(() => {
    for part in ["LED", "SLIP"] {
      expect run_command("--under {part} - 1 2", input: list)
        == refused(1, "line 7: the quantity 'some' isn't written like 4, 0.35, 1/3 or 2 1/2")
    }

    expect run_command("--under SLIP in GX-1042 GX-999")
      == refused(2, "the list has no parts for 'GX-999'")
  })
}

test "--under is refused with --order" with scenarios {
  with_tool(() => {
    ran = run_command("--order --under LED - 1 2", input: described + new_led)
    expect ran.exit_code == 2 and ran.stdout == ""
    expect ran.stderr.contains("--under can't be used with --order")
  })
}

test "a second --under is refused, and doesn't replace the first" with scenarios {
  with_tool(() => {
    for arguments in [
      "--under TIP --under PLUG - 1 2",
      "--under TIP --under TIP - 1 2",
      "--under=TIP - 1 2 --under PLUG",
      "--under '' --under=TIP --under=PLUG - 1 2",
    ] {
      ran = run_command(arguments, input: described + moved_led)
      expect ran.exit_code == 2 and ran.stdout == "" and ran.stderr.contains("--under")
    }
  })
}

test "--order and --csv may be repeated, since nothing is lost" with scenarios {
  with_tool(() => {
    expect run_command("--order --csv --order --csv - 1 2", input: marked + moved_seals)
      == printed(["action,part,quantity,net,inside,unit,description"])
  })
}

test "a missing file or argument is reported" with scenarios {
  with_tool(() => {
    expect run_command("x 1 2") == refused(2, `"x": no such file or folder`)
    expect run_command("in GX-1042").exit_code == 2
    expect run_command("--help").stdout
      .starts_with("usage: partsdiff [options] FILE BEFORE AFTER\n")
  })
}

test "a reader that goes away ends the tool with 141" with scenarios {
  with_tool(() => {
    process = start_command("in GX-1042 GX-2310")
    process.close_output()
    expect process.wait_for_exit(1m) == 141
  })
}

fn without_padding(output: Str) -> List<Text> {
  output.lines().map(line => line.words().list().join(" "))
}

test "the report matches a plain model" (drawn: Sheet, first: SerialNumber, second: SerialNumber)
    with scenarios {
  sheet = drawn.for_every_serial()
  prefix = sheet.prefix.letters
  with_tool(() => {
    ran = run_command("- {prefix}{first} {prefix}00{second}", input: sheet.as_csv())
    expect ran.exit_code == 0 and ran.stderr == ""
    expect without_padding(ran.stdout) == sheet.expected_lines(first, second)
  })
}

fn check_under(sheet: Sheet, part: Part, typed: Str, first: Int, second: Int) {
  prefix = sheet.prefix.letters
  ran = run_command("--under '{typed}' - {prefix}{first} {prefix}{second}", input: sheet.as_csv())
  if sheet.has_real_part(first, part) or sheet.has_real_part(second, part) {
    expect ran.exit_code == 0 and ran.stderr == ""
    expect without_padding(ran.stdout) == sheet.expected_lines(first, second, under: part)
  } else {
    expect ran == refused_as_absent(part.number)
  }
}

// In a short list, a part would seldom move into a subassembly, so these have 20 lines more.
test "the report on each subassembly matches a plain model" (
  drawn: [(Sheet, [(Level, Item); 20]); 40],
  disguise: Disguise,
) with scenarios {
  set_time_limit(120s)
  with_tool(() => {
    for (short, more) in drawn {
      long = Sheet { ..short, items: short.items + more }
      for sheet in [short, long] {
        for part in Part.all {
          for (first, second) in [(9, 10), (11, 9)] {
            check_under(sheet.for_every_serial(), part, disguise.apply(part.number), first, second)
          }
        }
      }
    }
  })
}

test "serial numbers are refused just when the model refuses them" (
  sheet: Sheet,
  first: Typed,
  second: Typed,
) with scenarios {
  with_tool(() => {
    arguments = "- {sheet.argument(first)} {sheet.argument(second)}"
    ran = run_command(arguments, input: sheet.as_csv())
    if sheet.expected_refusal(first, second) is some(message) {
      expect ran == refused(2, message)
      expect run_command("--order {arguments}", input: sheet.as_csv()) == ran
      expect run_command("--under SLIP {arguments}", input: sheet.as_csv()) == ran
    } else {
      expect ran.exit_code == 0 and ran.stderr == ""
      expect without_padding(ran.stdout) == sheet.expected_lines(first.number, second.number)
    }
  })
}

test "the first mistake in any list is reported, and nothing is compared" (
  drawn: Sheet,
  position: u8,
  second: Mistake?,
) with scenarios {
  sheet = drawn.for_every_serial()
  prefix = sheet.prefix.letters
  with_tool(() => {
    for first in Mistake.all {
      if first is :unclear_whole and not sheet.has_whole_column { continue }
      spoiled = sheet.spoiled(position, first, second)
      for options in ["", "--order ", "--under SLIP "] {
        expect run_command("{options}- {prefix}9 {prefix}11", input: spoiled.csv)
          == refused(1, spoiled.refusal)
      }
    }
  })
}

fn check_order(design: Design) {
  table = run_command("--order - 1 2", input: design.as_csv())
  as_csv = run_command("--order --csv - 1 2", input: design.as_csv())
  rows = design.expected_rows() catch refusal {
    expect table == refused(refusal.exit_code, refusal.message) and as_csv == table
    return
  }

  lines = ["action,part,quantity,net,inside,unit,description"] + rows
  expect as_csv == CommandResult { stdout: lines.join("\n") + "\n" }
  if rows.is_empty() {
    expect table == printed(["There is nothing to order."])
    return
  }

  buys = rows.count(row => row.starts_with("buy"))
  builds = rows.count(row => row.starts_with("build"))
  counts = "{buys} to buy, {builds} to build, {rows.size - buys - builds} included"
  expect table.exit_code == 0 and table.stderr == ""
  expect without_padding(table.stdout)[1..]
    == without_padding(rows.join("\n").replace(",", " ")) + ["", counts]
}

// A scenario is only run a few times, so each run takes several designs.
test "the order matches a plain model" (designs: [Design; 20]) with scenarios {
  with_tool(() => {
    for design in designs { check_order(design) }
  })
}
