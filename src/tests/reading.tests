// How the command reads a list: its mistakes, its header, and cells that wrap.
import server/scenarios { run_command, write_file }
import ../main { printed, refused, with_tool }
import ./lists { described_header, full_header, header }

test "a mistake is refused, even on a line that neither unit uses" with scenarios {
  with_tool(() => {
    expect run_command("- 1 2", input: header + "1,A,1,,,,\n1,,1,,50,,\n")
      == refused(1, "line 3: the part number is blank")
    write_file("latin1", concat([header, "1,A,1,,,,\n1,", [0xd8], ",1,,50,,\n"]))
    expect run_command("latin1 1 2") == refused(1, "line 3: the text isn't UTF-8")
  })
}

test "a mistake's line number counts the blank rows above it" with scenarios {
  two_units = "1,WIRE,Wire,1,m,,,\n\n1,WIRE,Wire,500,mm,50,,\n3,PIN,Pin,1,ea,,,\n"
  short_row = "1,BODY,Body,1,ea,,,\n,,\n1,PIN,Pin,2,ea,2,\n"
  with_tool(() => {
    expect run_command("- 1 2", input: described_header + two_units)
      == refused(1, "line 4: WIRE has the unit 'mm' here, and 'm' on an earlier line")
    expect run_command("- 1 2", input: described_header + short_row)
      == refused(1, "line 4: a row has a different number of cells than the header")
  })
}

test "a blank quantity at level 0 means one instrument" with scenarios {
  list = described_header + "0,GX,Gastroscope,,,,,\n1,BODY,Body,1,ea,,,\n1,PIN,Pin,2,ea,2,,\n"
  with_tool(() => {
    expect run_command("- 1 2", input: list) == printed([
      "CHANGE  PART     BEFORE  AFTER  NET  MOVED  UNIT  DESCRIPTION",
      "added   PIN           0      2   +2         ea    Pin",
      "          in GX       0      2",
      "",
      "1 added, 0 removed, 0 changed, 0 moved",
    ])
  })
}

test "a list for five instruments is refused" with scenarios {
  list = described_header + "0,GX,Gastroscope,5,ea,,,\n1,BODY,Body,1,ea,,,\n1,PIN,Pin,2,ea,2,,\n"
  with_tool(() => {
    expect run_command("- 1 2", input: list)
      == refused(1, "line 2: the instrument's own quantity is '5', and has to be 1 or blank")
  })
}

test "a paper grouping that's marked whole is refused, even if neither unit has it" with scenarios {
  list = full_header + "1,BODY,Body,1,ea,,,,\n1,KIT,Kit,1,ea,5,,yes,yes\n2,SCR,Screw,2,ea,,,,\n"
  with_tool(() => {
    expect run_command("- 1 2", input: list)
      == refused(1, "line 3: a paper grouping can't be bought whole")
  })
}

test "two ignored columns may share a name" with scenarios {
  list = """
    note,level,part,description,quantity,unit,from,to,phantom,Note
    x,0,GX,Gastroscope,1.000,ea,,,,y
    ,1,WIRE,Wire,1/3,m,,1,,old
    new,1,WIRE,Wire,0.5,m,2,,,
    """
  with_tool(() => {
    expect run_command("- 1 2", input: list) == printed([
      "CHANGE   PART     BEFORE  AFTER   NET  MOVED  UNIT  DESCRIPTION",
      "changed  WIRE        1/3    0.5  +1/6         m     Wire",
      "           in GX     1/3    0.5",
      "",
      "0 added, 0 removed, 1 changed, 0 moved",
    ])
  })
}

test "two descriptions are refused, though that column is optional" with scenarios {
  list = """
    level,part,description,quantity,unit,from,to,phantom,Description
    1,BODY,Body,1,ea,,,,Housing
    """
  with_tool(() => {
    expect run_command("- 1 2", input: list) == refused(1, "line 1: two columns have the same name")
  })
}

test "a heading that was pasted with a zero-width space still names its column" with scenarios {
  pasted = "level\u{200b},part,de\u{ad}scription,quantity,unit,from,to,phantom,whole\u{200b}\n"
  rows = "1,BODY,Body,1,ea,,,,\n1,CAM,Camera,1,ea,2,,,yes\n2,SENS,Sensor,1,ea,,,,\n"
  with_tool(() => {
    for headings in [full_header.replace("whole", "whole\u{200b}"), pasted] {
      expect run_command("--order --csv - 1 2", input: headings + rows) == printed([
        "action,part,quantity,net,inside,unit,description",
        "buy,CAM,1,1,0,ea,Camera",
        "included,SENS,0,1,1,ea,Sensor",
      ])
    }
  })
}

test "two headings that look like whole are refused" with scenarios {
  list = full_header.replace("whole", "whole,\u{200b}Whole") + "1,BODY,Body,1,ea,,,,,\n"
  with_tool(() => {
    expect run_command("- 1 2", input: list) == refused(1, "line 1: two columns have the same name")
  })
}

test "an honest description may have a line break, or many commas" with scenarios {
  rows = [
    "1,BODY,Body,1,ea,,,",
    "1,CAP,\"C1,C2,C3,C4,\r\nC5,C6,C7\",7,ea,2,,",
    "1,RES,\"R1,R2,R3,R4,R5,R6,R7,R8,R9\",9,ea,2,,",
    "1,TIP,\"Distal\ntip\",1,ea,,1,",
  ]
  with_tool(() => {
    expect run_command("- 1 2", input: described_header + rows.join("\n")) == printed([
      "CHANGE   PART          BEFORE  AFTER  NET  MOVED  UNIT  DESCRIPTION",
      "added    CAP                0      7   +7         ea    C1,C2,C3,C4, C5,C6,C7",
      "           at the top       0      7",
      "added    RES                0      9   +9         ea    R1,R2,R3,R4,R5,R6,R7,R8,R9",
      "           at the top       0      9",
      "removed  TIP                1      0   -1         ea    Distal tip",
      "           at the top       1      0",
      "",
      "2 added, 1 removed, 0 changed, 0 moved",
    ])
  })
}

test "a part number and a unit may wrap in their cells, in a list with CRLF" with scenarios {
  rows = """
    1,A,Arm,1,ea,,,
    2,"SEAL
    7",Seal,2,ea,,1,
    2,OIL,Oil,1,"fl
    oz",,1,
    1,B,Body,1,ea,,,
    2,SEAL 7,Seal,2,ea,2,,
    2,OIL,Oil,1,fl oz,2,,
    """
  list = (described_header + rows).replace("\n", "\r\n")
  with_tool(() => {
    expect run_command("- 1 2", input: list) == printed([
      "CHANGE  PART    BEFORE  AFTER  NET  MOVED  UNIT   DESCRIPTION",
      "moved   OIL          1      1    0      1  fl oz  Oil",
      "          in A       1      0",
      "          in B       0      1",
      "moved   SEAL 7       2      2    0      2  ea     Seal",
      "          in A       2      0",
      "          in B       0      2",
      "",
      "0 added, 0 removed, 0 changed, 2 moved",
    ])
    expect run_command("--order - 1 2", input: list) == printed(["There is nothing to order."])
  })
}

// Each space here is inside quotes, so it can be a line break. Every column has one.
const spaced = """
  level,part,description,quantity,unit,from,to,phantom,"whole ","my note"
  "1 ","ARM 1",Arm,1,ea,,,,,"a note"
  2,"SEAL 7","O ring","2 1/2","fl oz",,"GX 1"," no",,
  1,CAM,Camera,1,ea,"GX 2",,,"yes ",
  2,"SEAL 7",,3,"fl oz",,,,,
  """

fn with_line_break(text: Str, at: Int) -> Text { "{text[..at]}\n{text[at + 1..]}" }

test "LF and CRLF give the same answer, wherever a list's cells wrap" with scenarios {
  set_time_limit(120s)
  spaces = List.filled_by(spaced.size, at => at).filter(at => spaced[at] == ' ')
  with_tool(() => {
    for index, first in spaces {
      for second in spaces[index..] {
        list = with_line_break(with_line_break(spaced, first), second)
        for options in ["", "--order", "--under 'ARM 1'"] {
          for gap in [" ", "\n", "\r\n"] {
            arguments = "{options} - 'GX{gap}1' 'GX{gap}2'"
            lf = run_command(arguments, input: list)
            crlf = run_command(arguments, input: list.replace("\n", "\r\n"))
            expect (list, crlf.exit_code, crlf.stdout) == (list, lf.exit_code, lf.stdout)
          }
        }
      }
    }
  })
}
