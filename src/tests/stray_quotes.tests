// Ditto and inch marks that aren't escaped, which CSV takes for the ends of a quoted cell.
import server/scenarios { CommandResult, run_command }
import ../main { refused, with_tool }
import ./lists { described_header }

fn refused_as_joined(line: Int) -> CommandResult {
  cause = "a cell has a line break and a whole row's worth of commas"
  refused(1, "line {line}: {cause}, so a stray quote may have joined several lines")
}

fn refused_for_quotes(begins: Int, shows: Int) -> CommandResult {
  mistake = "this row has a mistake in its quotes, which shows on line {shows}"
  refused(1, "line {begins}: {mistake}, where there's text after a cell's closing quote")
}

test "two ditto marks don't hide the part between them" with scenarios {
  rows = """
    1,BODY,Screwed body,1,ea,,,
    1,S1,",2,ea,,,
    1,LED,LED module,1,ea,2,,
    1,S2,",4,ea,,,
    """
  with_tool(() => {
    expect run_command("- 1 2", input: described_header + rows) == refused_as_joined(3)
  })
}

test "two ditto marks don't hide a part in rows that end in a CR" with scenarios {
  rows = "1,BODY,Body,1,ea,,,\n1,S1,\",2,ea,,,\r1,LED,LED module,1,ea,2,,\r1,S2,\",4,ea,,,\n"
  with_tool(() => {
    expect run_command("- 1 2", input: described_header + rows) == refused_as_joined(3)
  })
}

test "stray quotes in an ignored column are refused where their row begins" with scenarios {
  list = [
    "level,part,description,quantity,unit,from,to,phantom,note",
    `1,BODY,"Body,`,
    `black",1,ea,,,,`,
    `1,T1,Tube,1,m,,,,"bore 1/4`,
    `1,T2,Tube,1,m,2,,,bore 3/8"`,
  ].join("\r\n")
  with_tool(() => {
    expect run_command("- 1 2", input: list) == refused_as_joined(4)
  })
}

test "a stray quote in the header doesn't hide the first part" with scenarios {
  list = """
    level,part,description,quantity,unit,from,to,phantom,"note
    1,LED,LED module,1,ea,2,,,bore 1/4"
    1,BODY,Body,1,ea,,,,
    """
  with_tool(() => {
    expect run_command("- 1 2", input: list) == refused_as_joined(1)
  })
}

test "one ditto mark is refused at its own line, and not at the next quoted cell" with scenarios {
  rows = """
    1,BODY,Body,1,ea,,,
    1,S1,",2,ea,,,
    1,LED,LED module,1,ea,2,,
    1,WIRE,"Wire, 0.5 mm",2,m,,,
    """
  with_tool(() => {
    expect run_command("- 1 2", input: described_header + rows) == refused_for_quotes(3, 5)
  })
}

test "an inch mark that isn't doubled is refused at its own line" with scenarios {
  rows = """
    1,BODY,"Body,
    black",1,ea,,,

    1,T1,"Tube 5"",1,m,,,
    1,LED,LED module,1,ea,2,,
    1,WIRE,"Wire, 0.5 mm",2,m,,,
    """
  list = (described_header + rows).replace("\n", "\r\n")
  with_tool(() => {
    expect run_command("- 1 2", input: list) == refused_for_quotes(5, 7)
  })
}
