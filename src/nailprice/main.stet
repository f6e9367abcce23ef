// nailprice MENU ORDER
//
// Reads a menu and an order, both in JSON, and prints a receipt.
import cli
import io
import json { Json }
import nailprice { Menu, Order, receipt }
import system

// Prices a manicure from a salon's menu.
data Options {
  menu: cli.File,         // the salon's menu, in JSON
  order: cli.FileOrDash,  // the customer's order, in JSON, or - for standard input
}

Options is cli.Cli { menu as "MENU", order as "ORDER" }

data Failure { exit_code: u8, message: Text }

// Reading is strict, since a misspelled field that was skipped would change the price.
fn load<T: Json + Owned>(what: Str, path: Path?) -> T {
  source = io.reader_or_stdin(path).read_all() catch e {
    fail Failure { exit_code: 2, message: "{e}" }
  }

  json.decode_strict<T>(source) catch e {
    fail Failure { exit_code: 1, message: "in the {what}{location(e.path)}: {e.reason}" }
  }
}

fn location(json_path: Str) -> Text {
  if json_path.is_empty() { "" } else { ", at {json_path}" }
}

fn run(options: Options) {
  salon = load<Menu>("menu", options.menu.path())
  wanted = load<Order>("order", options.order.path())
  quote = nailprice.quote(salon, wanted) catch e { fail Failure { exit_code: 1, message: "{e}" } }
  print(receipt(quote))
}

fn print(text: Str) {
  io.write_stdout(text) catch e {
    fail Failure { exit_code: 3, message: "the output is incomplete: {e}" }
  }
}

fn Failure.report(self) -> u8 {
  io.report(@exit_code, "nailprice: {system.unquoted_line(@message)}")
}

fn main() -> u8 {
  options = cli.read<Options>("nailprice", prints_help: false) catch e {
    if e.reason is not :help { return cli.report(e) }

    // `cli.report` would print the help too, but exit with 101 if it was lost.
    print(e.help.map(line => "{line}\n").join("")) catch failure { return failure.report() }
    return 0
  }

  run(options) catch failure { return failure.report() }
  0
}
