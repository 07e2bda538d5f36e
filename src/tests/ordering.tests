// The command with --order.
import server/scenarios { run_command }
import ../main { printed, refused, with_tool }
import ./lists { described_header, full_header, moved_seals }

const order_sample: Str = embed "../../samples/colonoscope.csv"
const sample_order: Str = embed "../../samples/colonoscope.out"

test "a camera is ordered without the board and sensor that come inside it" with scenarios {
  with_tool(() => {
    expect run_command("--order - CF1500 CF2100", input: order_sample)
      == printed(sample_order.lines())
  })
}

test "with no marks, every new subassembly is built" with scenarios {
  rows = """
    1,ARM,Arm,1,ea,,,
    2,PIN,Pin,1,ea,,,
    1,ARM,Arm,1,ea,,,
    2,PIN,Pin,2,ea,2,,
    1,CAP,Cap,1,ea,2,,
    2,SEAL,Seal,1,ea,3,,
    1,LED,LED module,2,ea,2,,
    2,PIN,Pin,2,ea,,,
    """
  with_tool(() => {
    expect run_command("--order - 1 2", input: described_header + rows) == printed([
      "ACTION  PART  QUANTITY  NET  INSIDE  UNIT  DESCRIPTION",
      "buy     CAP          1    1       0  ea    Cap",
      "buy     PIN          6    6       0  ea    Pin",
      "build   LED          2    2       0  ea    LED module",
      "",
      "2 to buy, 1 to build, 0 included",
    ])
  })
}

test "a part that moves out of a removed subassembly isn't ordered" with scenarios {
  with_tool(() => {
    expect run_command("--order - 1 2", input: full_header + moved_seals)
      == printed(["There is nothing to order."])
    expect run_command("--order --csv - 1 2", input: full_header + moved_seals)
      == printed(["action,part,quantity,net,inside,unit,description"])
  })
}

test "lines that disagree refuse an order, but not a comparison" with scenarios {
  rows = """
    1,BODY,Body,1,ea,,,,
    1,LED,LED module,1,ea,2,,,yes
    2,SCR,Screw,2,ea,,,,

    1,LED,LED module,1,ea,2,,,yes
    2,SCR,Screw,3,ea,,,,
    """
  with_tool(() => {
    expect run_command("--order - 1 2", input: full_header + rows)
      == refused(1, "line 6: LED has different contents here and on line 3, so it can't be ordered")
    expect run_command("- 1 2", input: full_header + rows).exit_code == 0
  })
}

test "marks that disagree refuse an order as CSV, however the contents are split" with scenarios {
  rows = """
    1,BODY,Body,1,ea,,,,
    1,LED,LED module,1,ea,2,,,yes
    2,SCR,Screw,2,ea,,,,
    1,LED,LED module,3,ea,2,,,
    2,SCR,Screw,1,ea,,,,
    2,SCR,Screw,1,ea,,,,
    """
  mistake = "line 5: LED has different marks under 'whole' here and on line 3"
  with_tool(() => {
    expect run_command("--order --csv - 1 2", input: full_header + rows)
      == refused(1, "{mistake}, so it can't be ordered")
  })
}

test "an order is written as CSV" with scenarios {
  rows = [
    "1,LED,LED module,1,ea,,1,,",
    `2,SCR,"Screw, 1/8""",2,ea,,,,`,
    "2,WIRE,\"Lead\rwire\",1/3,m,,,,",
    "1,SCR,,5,ea,,1,,",
    "1,WIRE,,0.5,m,2,,,",
    "1,LED,,2,ea,2,,,X",
    "2,SCR,,2,ea,,,,yes",
    "2,WIRE,,1/3,m,,,,",
    "1,TIP,Tip,2,ea,2,,,true",
    "2,LED,,1,ea,,,,1",
    "3,WIRE,,1/3,m,,,,",
    "3,KIT,Kit,2,ea,,,yes,",
    "4,SCR,,1,ea,,,,",
  ]
  with_tool(() => {
    expect run_command("--order --csv - 1 2", input: full_header + rows.join("\n")) == printed([
      "action,part,quantity,net,inside,unit,description",
      "buy,LED,1,3,2,ea,LED module",
      "buy,TIP,2,2,0,ea,Tip",
      "buy,WIRE,0.5,1.5,1,m,Lead wire",
      `included,SCR,0,1,6,ea,"Screw, 1/8"""`,
    ])
  })
}
