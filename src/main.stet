// partsdiff [--under PART | --order [--csv]] FILE BEFORE AFTER
//
// Reads a parts list, and prints how the units with two serial numbers differ, or what to get to
// turn the first into the second.
import cli
import io
import system
import ./build { Usage }
import ./compare { Change }
import ./export { Export }
import ./layout
import ./order { Entry }
import ./order_report
import ./report
import ./serial { Serial }
import ./subassembly
import ./visible

// Shows how two builds of one instrument differ. FILE is its parts list as CSV, or - for standard
// input. BEFORE and AFTER are the serial numbers of the two units.
data Options {
  file: cli.FileOrDash,
  before: Text,
  after: Text,
  under: Text?,  // compare only what's beneath this subassembly
  order: Bool,   // print what to buy and build to turn the first unit into the second
  csv: Bool,     // write that order as CSV
}
  where order or not csv, "--csv needs --order",
    under is none or not order, "--under can't be used with --order"

Options is cli.Cli {
  file as "FILE", before as "BEFORE", after as "AFTER", under as "--under PART"
}

// The ways that a run can fail. Each one holds the message for the user.
type Failure =
  | bad_list(Text)
  | bad_serial(Text)
  | bad_part(Text)
  | read_failed(Text)
  | write_failed(Text)

fn read_export(file: cli.FileOrDash) -> Export {
  claim if succeeds {
    any io.Reader.read_all returned contents { layout.is_whole_list(result.list.lines, contents) }
  }

  bytes = io.reader_or_stdin(file.path()).read_all() catch e { fail Failure.read_failed("{e}") }
  export.parse_bytes(bytes) catch e {
    fail Failure.bad_list("line {e.line}: {e.problem.message()}")
  }
}

data Unit { serial: Serial, usages: List<Usage> }

// A serial number that isn't this product's is refused, since it would make every part look new.
fn rebuild(product: Export, typed: Str) -> Unit {
  serial = Serial.parse(typed)
    else fail Failure.bad_serial("the serial number '{typed}' doesn't end in a digit")
  if product.serial_prefix is some(prefix) and prefix != serial.prefix {
    fail Failure.bad_serial(
      "the serial number '{typed}' doesn't have the list's prefix, '{prefix}'"
    )
  }

  usages = build.usages(product.list, serial.number)
  if not usages.any(usage => product.list.lines[usage.line].level > 0) {
    fail Failure.bad_serial("the list has no parts for '{typed}'")
  }

  Unit { serial, usages }
}

fn rebuild_both(product: Export, before: Str, after: Str) -> (Unit, Unit) {
  first = rebuild(product, before)
  second = rebuild(product, after)

  // A list that names no serial number has no prefix to check them against.
  if first.serial.prefix != second.serial.prefix {
    fail Failure.bad_serial("the serial numbers '{before}' and '{after}' have different prefixes")
  }

  (first, second)
}

fn find_changes(product: Export, before: Str, after: Str) -> List<Change> {
  // The two units are the ones that were typed, in that order, and have the list's prefix.
  claim if succeeds {
    Serial.parse(before) is some(one)
      and Serial.parse(after) is some(other)
      and one.prefix == other.prefix
      and (product.serial_prefix is none or product.serial_prefix == one.prefix)
      and identical(
        result,
        compare.compare(
          build.usages(product.list, one.number),
          build.usages(product.list, other.number),
        ),
      )
  }

  // Two serial numbers with the right prefix are compared exactly when both units have parts.
  claim if Serial.parse(before) is some(one)
      and Serial.parse(after) is some(other)
      and one.prefix == other.prefix
      and (product.serial_prefix is none or product.serial_prefix == one.prefix) {
    succeeds
      == (build.has_parts(product.list, one.number) and build.has_parts(product.list, other.number))
  }

  (first, second) = rebuild_both(product, before, after)
  compare.compare(first.usages, second.usages)
}

fn find_changes_under(product: Export, before: Str, after: Str, holder: Str) -> List<Change> {
  // The two units are the ones that were typed, in that order.
  claim if succeeds {
    Serial.parse(before) is some(one)
      and Serial.parse(after) is some(other)
      and identical(
        result,
        subassembly.compare_under(
          product.list,
          build.usages(product.list, one.number),
          build.usages(product.list, other.number),
          holder,
        ),
      )
  }

  // Once the serial numbers are accepted, it's refused exactly when neither unit has the holder.
  claim if Serial.parse(before) is some(one)
      and Serial.parse(after) is some(other)
      and one.prefix == other.prefix
      and (product.serial_prefix is none or product.serial_prefix == one.prefix) {
    succeeds
      == (build.has_parts(product.list, one.number)
        and build.has_parts(product.list, other.number)
        and (build.has_real_line(product.list, one.number, holder)
          or build.has_real_line(product.list, other.number, holder)))
  }

  (first, second) = rebuild_both(product, before, after)
  if not first.usages.any(usage => usage.part == holder)
      and not second.usages.any(usage => usage.part == holder) {
    fail Failure.bad_part("neither unit has '{holder}' as a real part")
  }

  subassembly.compare_under(product.list, first.usages, second.usages, holder)
}

fn find_order(product: Export, before: Str, after: Str) -> List<Entry> {
  // The order turns the unit that was typed first into the one that was typed second.
  claim if succeeds {
    Serial.parse(before) is some(one)
      and Serial.parse(after) is some(other)
      and order.is_order(
        product.list,
        build.usages(product.list, one.number),
        build.usages(product.list, other.number),
        result,
      )
  }

  (first, second) = rebuild_both(product, before, after)
  order.plan(product.list, first.usages, second.usages) catch disagreement {
    fail Failure.bad_list(disagreement.message(product.list))
  }
}

fn run(options: Options) {
  // Nothing is printed unless the whole list, both serial numbers and any PART were accepted.
  claim before io.with_stdout(_) {
    read_export returned _
      and if options.order {
        find_order returned _
      } else if options.under is not none {
        find_changes_under returned _
      } else {
        find_changes returned _
      }
  }

  claim never uses Stdout except [io.with_stdout]

  product = read_export(options.file)
  output = if options.order {
    entries = find_order(product, options.before, options.after)
    if options.csv {
      order_report.render_csv(entries, product.catalog)
    } else {
      order_report.render(entries, product.catalog)
    }
  } else if options.under is some(typed) {
    holder = visible.form(typed)
    changes = find_changes_under(product, options.before, options.after, holder)
    report.render(changes, product.catalog, under: holder)
  } else {
    report.render(find_changes(product, options.before, options.after), product.catalog)
  }

  io.with_stdout(printer => printer(output)) catch e {
    fail Failure.write_failed("the output is incomplete: {e.text()}")
  }
}

// Prints the message on standard error, with any control characters escaped, and returns the code.
fn report_error(exit_code: u8, message: Str) -> u8 {
  io.report(exit_code, "partsdiff: {system.unquoted_line(message)}")
}

fn main() -> u8 {
  options = cli.read<Options>("partsdiff", reject_repeats: true) catch e { return cli.report(e) }
  run(options) catch failure {
    return match failure {
      :bad_list(message) => report_error(1, message)
      :bad_serial(message) | :bad_part(message) | :read_failed(message) => report_error(2, message)
      :write_failed(message) => report_error(3, message)
    }
  }

  0
}
