// partsdiff [--under PART | --order [--csv]] FILE BEFORE AFTER
//
// Reads a parts list, and prints how the units with two serial numbers differ, or what to get to
// turn the first into the second.
import cli
import io
import system
import ./export { Export }
import ./export/format
import ./failure { Failure }
import ./order_report
import ./report
import ./request { find_changes, find_changes_under, find_order, find_units }
import ./visible

// The comments on this type and its fields are what --help prints.

// Shows how two builds of one instrument differ. FILE is its parts list as CSV, or - for standard
// input. BEFORE and AFTER are the serial numbers of the two units.
data Options {
  file: cli.FileOrDash,
  before: Text,
  after: Text,
  under: Text?,  // compare only what's beneath this subassembly
  order: Bool,   // print what to buy and build to turn the first unit into the second
  csv: Bool,     // write that order as CSV
}
  where order or not csv, "--csv needs --order",
    under is none or not order, "--under can't be used with --order"

Options is cli.Cli {
  file as "FILE", before as "BEFORE", after as "AFTER", under as "--under PART"
}

fn read_export(file: cli.FileOrDash) -> Export {
  claim if succeeds {
    any io.Reader.read_all returned contents { format.has_every_row(result.list.lines, contents) }
  }

  bytes = io.reader_or_stdin(file.path()).read_all() catch e { fail Failure.read_failed("{e}") }
  export.parse_bytes(bytes) catch e {
    fail Failure.bad_list("line {e.line}: {e.problem.message()}")
  }
}

fn run(options: Options) {
  // Nothing is printed unless the whole list, both serial numbers and any PART were accepted.
  claim before io.with_stdout(_) {
    read_export returned _
      and find_units returned _
      and if options.order {
        find_order returned _
      } else if options.under is not none {
        find_changes_under returned _
      } else {
        find_changes returned _
      }
  }

  claim never uses Stdout except [io.with_stdout]

  product = read_export(options.file)
  pair = find_units(product, options.before, options.after)
  output = if options.order {
    entries = find_order(product.list, pair)
    if options.csv {
      order_report.render_csv(entries, product.catalog)
    } else {
      order_report.render(entries, product.catalog)
    }
  } else if options.under is some(typed) {
    subassembly = visible.form(typed)
    changes = find_changes_under(product.list, pair, subassembly)
    report.render(changes, product.catalog, under: subassembly)
  } else {
    report.render(find_changes(pair), product.catalog)
  }

  io.with_stdout(printer => printer(output)) catch e {
    fail Failure.write_failed("the output is incomplete: {e.text()}")
  }
}

// Prints the message on standard error, with any control characters escaped, and returns the code.
fn report_error(exit_code: u8, message: Str) -> u8 {
  io.report(exit_code, "partsdiff: {system.unquoted_line(message)}")
}

fn main() -> u8 {
  options = cli.read<Options>("partsdiff", reject_repeats: true) catch e { return cli.report(e) }
  run(options) catch failure {
    return match failure {
      :bad_list(message) => report_error(1, message)
      :bad_serial(message) | :bad_part(message) | :read_failed(message) => report_error(2, message)
      :write_failed(message) => report_error(3, message)
    }
  }

  0
}
