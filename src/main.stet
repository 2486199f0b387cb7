// The command. It's the only module that reads or prints.
import cli
import io
import system
import ./catalog { Catalog }
import ./items { Item }
import ./notices { Machine }
import ./order { Order }
import ./report
import ./serials { Serial }

// Turns old part numbers into an order for one machine.
data Options {
  catalog: cli.File,  // the file of parts, kits and notices
  model: Text,        // the machine's model
  serial: Text,       // the machine's serial number
  parts: Parts,       // a part number, or NUMBER:QUANTITY for more than one
}

type Parts = List<Text> where it.size > 0

Options is cli.Cli {
  catalog as "-c --catalog FILE",
  model as "-m --model MODEL",
  serial as "-s --serial SERIAL",
  parts as "PART"
}

table Exit    | code: u8 {
  complete    | 0
  incomplete  | 1
  bad_input   | 2
  output_lost | 3
}

type Failure { exit: Exit = :bad_input, message: Text }

fn not_a(what: Str, text: Str) -> Failure { Failure { message: "\"{text}\" isn't a {what}" } }

fn read_catalog(file: cli.File) -> Catalog {
  contents = io.read(file.path()) catch e { fail Failure { message: "{e}" } }
  Catalog.decode(contents) catch e {
    fail Failure { message: "{file.text()}:{e.line}: {e.message}" }
  }
}

fn run(options: Options) -> Exit {
  model = items.parse_code(options.model) else fail not_a("model", options.model)
  serial = Serial.parse(options.serial) else fail not_a("serial number", options.serial)
  request = options.parts.map(part => {
    Item.parse(part) else fail not_a("part number or NUMBER:QUANTITY", part)
  })

  catalog = read_catalog(options.catalog)

  order = Order.plan(catalog, Machine { model, serial }, request) catch e {
    fail Failure { message: "the quantity of {e.number} is too large to count" }
  }

  io.with_stdout(add => add(report.render(order))) catch e {
    fail Failure { exit: :output_lost, message: "the output is incomplete: {e}" }
  }

  if order.is_complete() { :complete } else { :incomplete }
}

fn main() -> u8 {
  options = cli.read<Options>("supersede", reject_repeats: true) catch e { return cli.report(e) }
  exit = run(options) catch e {
    return io.report(e.exit.code, "supersede: {system.unquoted_line(e.message)}")
  }

  exit.code
}
