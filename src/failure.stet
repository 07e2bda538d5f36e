// The ways that a run can fail. Each one holds the message for the user.
pub type Failure =
  | bad_list(Text)
  | bad_serial(Text)
  | bad_part(Text)
  | read_failed(Text)
  | write_failed(Text)
