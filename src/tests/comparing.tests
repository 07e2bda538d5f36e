// Comparisons of whole units, and the serial numbers that choose those units.
import server/scenarios { run_command }
import ../main { printed, refused, with_tool }
import ./lists { described_header, header, sample, sample_report }

test "the sample is compared, from a file or standard input" with scenarios {
  with_tool(() => {
    expect run_command("in GX-1042 GX-2310") == printed(sample_report.lines())
    expect run_command("- GX-01042 GX-2310", input: sample) == printed(sample_report.lines())
    expect run_command("in GX-1000 GX-1499") == printed(["The two builds are the same."])
  })
}

test "a spreadsheet's export is compared from the later serial number to the earlier"
    with scenarios {
  list = [
    "\u{feff}Part,Level,Quantity,Unit,From,To,Phantom,Description",
    "BEND,.1,2,ea,,,,Bending section",
    "KIT,..2,3,ea,,,Y,Kit",
    "SET,...3,1/2,ea,,,x,Set",
    "WIRE,....4,2 1/2,m,,GX-9,,Wire",
    "WIRE,....4,0.1,M,GX-010,,,",
    "CLIP,..2,1,ea,GX-10,,,Clip",
    "PIN,...3,4,ea,GX-1,,,Pin",
    "PIN,.1,8,ea,,GX-9,,",
  ].join("\r\n")
  with_tool(() => {
    expect run_command("- GX-0010 GX-9", input: list + "\r\n") == printed([
      "CHANGE   PART          BEFORE  AFTER   NET  MOVED  UNIT  DESCRIPTION",
      "removed  CLIP               2      0    -2         ea    Clip",
      "           in BEND          2      0",
      "changed  WIRE             0.3    7.5  +7.2         m     Wire",
      "           in BEND        0.3    7.5",
      "moved    PIN                8      8     0      8  ea    Pin",
      "           in CLIP          8      0",
      "           at the top       0      8",
      "",
      "0 added, 1 removed, 1 changed, 1 moved",
    ])
  })
}

test "overlapping lines add up to what a paper grouping held, and a 0 adds nothing" with scenarios {
  rows = """
    1,KIT,Kit,2,ea,,1,yes
    2,PIN,Pin,3,ea,,,
    1,PIN,Pin,4,ea,2,,
    1,PIN,Pin,2,ea,2,5,
    1,CAP,Cap,0,ea,2,,
    2,SEAL,Seal,1,ea,,,
    """
  with_tool(() => {
    expect run_command("- 1 2", input: described_header + rows)
      == printed(["The two builds are the same."])
  })
}

test "a subassembly that moves takes its parts with it" with scenarios {
  list = header + "1,A,1,,,,\n2,SUB,1,,,1,\n3,PIN,4,,,,\n1,B,1,,,,\n2,SUB,1,,2,,\n3,PIN,4,,,,\n"
  with_tool(() => {
    output = run_command("- 1 2", input: list).stdout
    expect output.ends_with("0 added, 0 removed, 0 changed, 1 moved\n")
    expect output.contains("SUB") and not output.contains("PIN")
  })
}

test "a serial number that isn't this product's is refused" with scenarios {
  with_tool(() => {
    expect run_command("in GX-999 GX-2310") == refused(2, "the list has no parts for 'GX-999'")
    expect run_command("in GX-1042 HX-2310")
      == refused(2, "the serial number 'HX-2310' doesn't have the list's prefix, 'GX-'")
    expect run_command("in GX-1042 new")
      == refused(2, "the serial number 'new' doesn't end in a digit")
  })
}

test "the instrument's own line isn't one of its parts" with scenarios {
  list = header + "0,SCOPE,1,,,,\n1,BODY,1,,1000,,\n2,PIN,4,,,,\n"
  with_tool(() => {
    for serials in ["999 1000", "1000 999", "999 998"] {
      expect run_command("- {serials}", input: list)
        == refused(2, "the list has no parts for '999'")
    }
  })
}

test "the two serial numbers need one prefix, even if the list names none" with scenarios {
  list = header + "1,A,1,,,,\n"
  with_tool(() => {
    expect run_command("- GX1 HX2", input: list)
      == refused(2, "the serial numbers 'GX1' and 'HX2' have different prefixes")
    expect run_command("- GX1 GX2", input: list) == printed(["The two builds are the same."])
  })
}

test "an order and a subassembly need this product's serial numbers too" with scenarios {
  prefixed = described_header + "1,BODY,Body,1,ea,,,\n1,PIN,Pin,2,ea,GX-2,,\n"
  late = described_header + "0,GX,Gastroscope,1,ea,,,\n1,BODY,Body,1,ea,1000,,\n2,PIN,Pin,4,ea,,,\n"
  with_tool(() => {
    expect run_command("--order - GX-1 HX-2", input: prefixed)
      == refused(2, "the serial number 'HX-2' doesn't have the list's prefix, 'GX-'")
    expect run_command("--under SLIP - 1000 999", input: late)
      == refused(2, "the list has no parts for '999'")
  })
}
