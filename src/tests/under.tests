// The command with --under.
import server/scenarios { run_command }
import ../main { printed, refused, refused_as_absent, with_tool }
import ./lists { described_header, header, moved_led, new_led, sample_report }

const tip_report: Str = embed "../../samples/distal-tip.out"

test "only what's beneath the distal tip is compared" with scenarios {
  with_tool(() => {
    expect run_command("--under TIP-30 in GX-1042 GX-2310") == printed(tip_report.lines())
  })
}

test "every copy of a subassembly is compared, with quantities from the top" with scenarios {
  rows = """
    1,BEND,Bending section,2,ea,,,
    2,ARM,Arm,1,ea,,,
    3,PIN,Pin,3,ea,,1,
    3,PIN,Pin,4,ea,2,,
    3,SEAL,O-ring,1,ea,,1,
    3,CAP,Cap,1,ea,,,
    4,SEAL,O-ring,1,ea,2,,
    2,PIN,Pin,5,ea,,,
    1,ARM,Arm,1,ea,,,
    2,KIT,Wire kit,2,ea,,,yes
    3,WIRE,Pull wire,0.25,m,,1,
    3,WIRE,Pull wire,1/3,m,2,,
    2,PIN,Pin,1,ea,,,
    1,LABEL,Label,1,ea,2,,
    """
  with_tool(() => {
    expect run_command("--under ARM - 1 2", input: described_header + rows) == printed([
      "CHANGE   PART      BEFORE  AFTER   NET  MOVED  UNIT  DESCRIPTION",
      "changed  PIN            7      9    +2         ea    Pin",
      "           in ARM       7      9",
      "changed  WIRE         0.5    2/3  +1/6         m     Pull wire",
      "           in ARM     0.5    2/3",
      "moved    SEAL           2      2     0      2  ea    O-ring",
      "           in ARM       2      0",
      "           in CAP       0      2",
      "",
      "0 added, 0 removed, 2 changed, 1 moved",
    ])
  })
}

test "a copy inside another is compared, and a seal that moved out is removed" with scenarios {
  rows = """
    1,ARM,Arm,1,ea,,,
    2,SEAL,O-ring,2,ea,,1,
    2,ARM,Arm,2,ea,2,,
    3,PIN,Pin,3,ea,,,
    1,SEAL,O-ring,2,ea,2,,
    """
  with_tool(() => {
    expect run_command("--under ARM - 1 2", input: described_header + rows) == printed([
      "CHANGE   PART      BEFORE  AFTER  NET  MOVED  UNIT  DESCRIPTION",
      "added    ARM            0      2   +2         ea    Arm",
      "           in ARM       0      2",
      "added    PIN            0      6   +6         ea    Pin",
      "           in ARM       0      6",
      "removed  SEAL           2      0   -2         ea    O-ring",
      "           in ARM       2      0",
      "",
      "2 added, 1 removed, 0 changed, 0 moved",
    ])
  })
}

test "a subassembly may be in only one of the units" with scenarios {
  with_tool(() => {
    expect run_command("--under LED - 1 2", input: described_header + new_led) == printed([
      "CHANGE  PART      BEFORE  AFTER  NET  MOVED  UNIT  DESCRIPTION",
      "added   DIODE          0      6   +6         ea    Diode",
      "          in PCB       0      6",
      "added   PCB            0      2   +2         ea    Board",
      "          in LED       0      2",
      "",
      "2 added, 0 removed, 0 changed, 0 moved",
    ])
    expect run_command("--under LED - 2 1", input: described_header + new_led).stdout
      .ends_with("0 added, 2 removed, 0 changed, 0 moved\n")
  })
}

test "a seal that only moved into a subassembly isn't something to buy" with scenarios {
  with_tool(() => {
    expect run_command("--under PLUG-20 in GX-1042 GX-2310") == printed([
      "CHANGE  PART          BEFORE  AFTER  NET  MOVED  UNIT  DESCRIPTION",
      "moved   SEAL-7             0      2    0      2  ea    O-ring",
      "          in PLUG-20       0      2",
      "",
      "0 added, 0 removed, 0 changed, 1 moved",
    ])
  })
}

test "screws that came in with their module aren't bought, though the plug gains two"
    with scenarios {
  with_tool(() => {
    expect run_command("--under TIP - 1 2", input: described_header + moved_led) == printed([
      "CHANGE  PART      BEFORE  AFTER  NET  MOVED  UNIT  DESCRIPTION",
      "moved   LED            0      1    0      1  ea    LED module",
      "          in TIP       0      1",
      "moved   SCR            0      2    0      2  ea    Screw",
      "          in LED       0      2",
      "",
      "0 added, 0 removed, 0 changed, 2 moved",
    ])
    expect run_command("--under PLUG - 1 2", input: described_header + moved_led).stdout
      .contains("added   SCR             0      2   +2")
  })
}

test "NET is the gain less what came in with its subassembly, and never below 0" with scenarios {
  rows = """
    1,BODY,Body,1,ea,,,
    2,PIN,Pin,2,ea,,1,
    2,LED,LED module,1,ea,,1,
    3,SCR,Screw,2,ea,,,
    3,WIRE,Wire,1/3,m,,,
    3,PIN,Pin,1,ea,,,
    3,CLIP,Clip,2,ea,,,
    1,TIP,Tip,1,ea,,,
    2,SCR,Screw,1,ea,,1,
    2,CLIP,Clip,1,ea,,1,
    2,CLIP,Clip,2,ea,,,
    2,LED,LED module,1,ea,2,,
    3,SCR,Screw,5,ea,,,
    3,WIRE,Wire,0.5,m,,,
    3,PIN,Pin,4,ea,,,
    3,CLIP,Clip,2,ea,,,
    1,PLUG,Plug,1,ea,,,
    2,SCR,Screw,5,ea,2,,
    2,WIRE,Wire,1,m,2,,
    2,CLIP,Clip,6,ea,2,,
    """
  with_tool(() => {
    expect run_command("--under TIP - 1 2", input: described_header + rows) == printed([
      "CHANGE   PART      BEFORE  AFTER   NET  MOVED  UNIT  DESCRIPTION",
      "changed  PIN            0      4    +1      3  ea    Pin",
      "           in LED       0      4",
      "changed  SCR            1      5    +2      3  ea    Screw",
      "           in TIP       1      0",
      "           in LED       0      5",
      "changed  WIRE           0    0.5  +1/6    1/3  m     Wire",
      "           in LED       0    0.5",
      "moved    CLIP           3      4     0      2  ea    Clip",
      "           in TIP       3      2",
      "           in LED       0      2",
      "moved    LED            0      1     0      1  ea    LED module",
      "           in TIP       0      1",
      "",
      "0 added, 0 removed, 3 changed, 2 moved",
    ])
  })
}

test "a subassembly that's the same or holds nothing is named by its part number" with scenarios {
  with_tool(() => {
    for typed in [" BODY-10 ", "BODY\u{2011}10\u{200b}"] {
      expect run_command("--under '{typed}' in GX-1500 GX-2310")
        == printed(["The two builds are the same under BODY-10."])
    }

    expect run_command("--under FIBER-1 in GX-1042 GX-2310")
      == printed(["The two builds are the same under FIBER-1."])
  })
}

test "a line break in PART is one space" with scenarios {
  with_tool(() => {
    for line_break in ["\n", "\r\n", "\r"] {
      expect run_command("--under 'ARM{line_break}1' - 1 2", input: header + "1,ARM 1,1,,,,")
        == printed(["The two builds are the same under ARM 1."])
    }
  })
}

test "all of the parts are beneath the instrument's own line" with scenarios {
  with_tool(() => {
    expect run_command("--under GX-200 in GX-1042 GX-2310") == printed(sample_report.lines())
  })
}

test "a paper grouping, a slip or another unit's part isn't compared" with scenarios {
  with_tool(() => {
    for part in ["KIT-ANG", "TIP-3", "tip-30", ""] {
      expect run_command("--under '{part}' in GX-1042 GX-2310") == refused_as_absent(part)
    }

    expect run_command("--under LED-4 in GX-1042 GX-1600") == refused_as_absent("LED-4")
  })
}

test "a refused list or serial number is reported before the subassembly" with scenarios {
  list = described_header + new_led + "\n1,GLUE,Adhesive,some,ml,,,\n"
  with_tool(() => {
    for part in ["LED", "SLIP"] {
      expect run_command("--under {part} - 1 2", input: list)
        == refused(1, "line 7: the quantity 'some' isn't written like 4, 0.35, 1/3 or 2 1/2")
    }

    expect run_command("--under SLIP in GX-1042 GX-999")
      == refused(2, "the list has no parts for 'GX-999'")
  })
}
