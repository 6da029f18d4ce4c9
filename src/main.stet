// panels [--json] SHOP JOB
//
// Reads the two files, and prints the library's estimate.
import cli
import io
import json { Json }
import panels { Job, JobError, Shop, ShopError, TooCostly, estimate }
import system

must only panic explicitly

// Decides whether to repair or replace each damaged panel, and whether the car is a total loss.
data Options {
  shop: cli.File,  // the shop's limits, panels and prices, as JSON
  job: cli.File,   // the car's value and the marks on its panels, as JSON
  as_json: Bool,   // print the estimate as JSON
}

Options is cli.Cli { shop as "SHOP", job as "JOB", as_json as "--json" }

data BadInput { message: Text }

// Reading is strict, since a misspelled field that was skipped could change a verdict.
fn load<T: Json + Owned>(file: cli.File) -> T {
  contents = io.read(file.path()) catch e { fail BadInput { message: "{e.unquoted()}" } }
  json.decode_strict<T>(contents) catch e { fail BadInput { message: "{file.text()}: {e}" } }
}

fn run(options: Options) -> Text {
  shop = load<Shop>(options.shop)
  job = load<Job>(options.job)
  result = estimate(shop, job) catch e {
    message = match e {
      ShopError(mistake) => "{options.shop.text()}: {mistake}"
      JobError(mistake) => "{options.job.text()}: {mistake}"
      TooCostly(overflow) => "{overflow}"
    }

    fail BadInput { message }
  }

  if options.as_json { "{json.pretty(json.encode(result))}\n" } else { panels.as_text(result) }
}

fn main() -> u8 {
  options = cli.read<Options>("panels") catch e { return cli.report(e) }
  output = run(options) catch e {
    return io.report(2, "panels: {system.unquoted_line(e.message)}")
  }

  io.write_stdout(output) catch e { return io.report(3, "panels: the output is incomplete: {e}") }
  0
}
