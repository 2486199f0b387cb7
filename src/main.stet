// The command. It's the only module that reads or prints.
import cli
import io
import system
import ./catalog { Catalog }
import ./items { Item }
import ./notices { Machine }
import ./order { Order }
import ./records { Mistake }
import ./report
import ./routes { BackOrders }
import ./serials { Serial }
import ./stock

// Turns old part numbers into an order for one machine.
data Options {
  catalog: cli.File,  // the file of parts, kits and notices
  stock: cli.File?,   // the file of what's on the shelf
  back_order: Text?,  // the numbers that the supplier is out of, with commas between them
  model: Text,        // the machine's model
  serial: Text,       // the machine's serial number
  parts: Parts,       // a part number, or NUMBER:QUANTITY for more than one
}

type Parts = List<Text> where it.size > 0

Options is cli.Cli {
  catalog as "-c --catalog FILE",
  stock as "--stock FILE",
  back_order as "--back-order LIST",
  model as "-m --model MODEL",
  serial as "-s --serial SERIAL",
  parts as "PART"
}

table Exit    | code: u8 {
  complete    | 0
  incomplete  | 1
  bad_input   | 2
  output_lost | 3
}

type Failure { exit: Exit = :bad_input, message: Text }

fn not_a(what: Str, text: Str) -> Failure { Failure { message: "\"{text}\" isn't a {what}" } }

fn read_file<T: Owned>(file: cli.File, parse: fn(Str) -> T fails Mistake) -> T {
  contents = io.read(file.path()) catch e { fail Failure { message: "{e}" } }
  parse(records.decode(contents)) catch e {
    fail Failure { message: "{file.text()}:{e.line}: {e.message}" }
  }
}

fn parse_back_orders(list: Str) -> BackOrders {
  Set.of(list.split(',').map(entry => {
    items.parse_code(entry) else fail not_a("part number for --back-order", entry.trim())
  }))
}

fn run(options: Options) -> Exit {
  model = items.parse_code(options.model) else fail not_a("model", options.model)
  serial = Serial.parse(options.serial) else fail not_a("serial number", options.serial)
  request = options.parts.map(part => {
    Item.parse(part) else fail not_a("part number or NUMBER:QUANTITY", part)
  })

  back_orders = if options.back_order is some(list) { parse_back_orders(list) } else { Set() }
  catalog = read_file(options.catalog, text => Catalog.parse(text))
  in_stock = if options.stock is some(file) { read_file(file, stock.parse) } else { Map() }

  machine = Machine { model, serial }
  order = Order.plan_today(catalog, machine, request, in_stock, back_orders) catch e {
    fail Failure { message: "the quantity of {e.number} is too large to count" }
  }

  io.with_stdout(add => add(report.render(order))) catch e {
    fail Failure { exit: :output_lost, message: "the output is incomplete: {e}" }
  }

  if order.is_complete() { :complete } else { :incomplete }
}

fn main() -> u8 {
  options = cli.read<Options>("supersede", reject_repeats: true) catch e { return cli.report(e) }
  exit = run(options) catch e {
    return io.report(e.exit.code, "supersede: {system.unquoted_line(e.message)}")
  }

  exit.code
}
