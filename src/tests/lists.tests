// Parts lists, and pieces of them, that several files of tests use.
pub const sample: Str = embed "../../samples/gastroscope.csv"
pub const sample_report: Str = embed "../../samples/gastroscope.out"

pub const header = "level,part,quantity,unit,from,to,phantom\n"
pub const marked_header = "level,part,quantity,unit,from,to,phantom,whole\n"
pub const described_header = "level,part,description,quantity,unit,from,to,phantom\n"
pub const full_header = "level,part,description,quantity,unit,from,to,phantom,whole\n"

pub const moved_seals = """
  1,GUIDE,Light guide,1,ea,,1,,yes
  2,SEAL,O-ring,2,ea,,,,
  1,PLUG,Connector,1,ea,,,,
  2,SEAL,O-ring,2,ea,2,,,
  """

pub const new_led = """
  1,BODY,Body,1,ea,,,
  2,LAMP,Lamp,1,ea,,1,
  2,LED,LED module,2,ea,2,,
  3,PCB,Board,1,ea,,,
  4,DIODE,Diode,3,ea,,,
  """

pub const moved_led = """
  1,BODY,Body,1,ea,,,
  2,LED,LED module,1,ea,,1,
  3,SCR,Screw,2,ea,,,
  1,TIP,Tip,1,ea,,,
  2,LED,LED module,1,ea,2,,
  3,SCR,Screw,2,ea,,,
  1,PLUG,Plug,1,ea,,,
  2,SCR,Screw,2,ea,2,,
  """
