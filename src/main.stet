// The command: reads the two files, runs the search and prints the report.
import cli
import cores
import io
import printf { replace_control_chars }
import ./input { BadInput, NotUtf8 }
import ./products
import ./purchases
import ./report
import ./search
import ./shelf { Range, Shelf }
import ./source { Source }

const program = "shelf-range"

// Picks products for a shelf, so that many different shoppers find something they buy.
data Options {
  products: cli.File,         // a CSV file with the columns product, width and required
  purchases: cli.FileOrDash,  // a CSV file with the columns shopper and product, or - for stdin
  width: Size,                // the shelf's width, in the same unit as the products' widths
  kinds: Size?,               // the most kinds of product to stock
  summary: Bool,              // count the shoppers who depend on each product, but don't list them
}

Options is cli.Cli {
  products as "PRODUCTS",
  purchases as "PURCHASES",
  width as "-w --width",
  kinds as "-k --kinds",
  summary as "-s --summary"
}

// The ways that a run can fail. Each one holds the message for the user.
type Failure = conflict(Text) | bad_input(Text) | write_failed(Text)

// Runs the reader of a file, or of standard input if there's no path, and words its failure.
fn load<T: Owned>(path: Path?, reader: fn(Source) -> T fails io.Error | NotUtf8 | BadInput) -> T {
  name = if path is some(file) { "{file}" } else { "standard input" }
  source.read_unchanged(path, reader) catch failure {
    fail Failure.bad_input(match failure {
      io.Error(e) => e.unquoted()
      NotUtf8(_) => "{name}: it isn't UTF-8 text"
      BadInput(e) => "{name}: line {e.line}: {e.problem.message()}"
    })
  }
}

fn warn_of_unlisted(names: [Text]) {
  first = names.first() else return
  others = if names.size > 1 { " (and {names.size - 1} more like it)" } else { "" }
  io.print_error(
    "{program}: warning: \"{replace_control_chars(first)}\" was bought, but isn't a listed product and can't be chosen{others}"
  )
}

fn run(options: Options) {
  // The range that's printed is the search's, for the shelf and the files that were given.
  claim before report.print_range(history, range, _, _, _) {
    range.shelf == Shelf { width: options.width, max_kinds: options.kinds }
      and any products.parse(_) returned listed { range.products == listed }
      and any purchases.load(_, listed, _) returned bought {
        listed == range.products and identical(history, bought.history)
      }
      and any search.choose(searched, _) returned chosen {
        identical(searched, history) and chosen == range
      }
  }

  // After a conflict, nothing is proposed, and the purchases aren't read.
  claim before purchases.load(_, _, _) { Range.of_required returned _ }
  claim if succeeds { report.print_range called }

  // A conflict is reported exactly when the required products don't fit.
  claim (fails Failure.conflict(_)) == (Range.of_required failed _)
  claim before Range.of_required(catalog, shelf) {
    shelf == Shelf { width: options.width, max_kinds: options.kinds }
      and any products.parse(_) returned listed { catalog == listed }
  }

  catalog = load(options.products.path(), file => {
    text = file.reader().read_all().into_text() else fail NotUtf8 {}
    products.parse(text)
  })

  required = Range.of_required(catalog, Shelf {
    width: options.width,
    max_kinds: options.kinds,
  }) catch conflict {
    fail Failure.conflict(report.describe_conflict(conflict))
  }

  bought = load(options.purchases.path(), file => purchases.load(file, catalog))
  warn_of_unlisted(bought.unlisted)

  range = search.choose(bought.history, required)

  // The report prints beside parallel work, where the function that `with_stdout` passes can't be
  // called. It still fails if any of this output is lost.
  io.with_stdout(_ => {
    report.print_range(bought.history, range, not options.summary, bytes => Stdout.write(bytes))
  }) catch e {
    fail Failure.write_failed("the output is incomplete: {e.text()}")
  }
}

fn main() -> u8 {
  cores.use_huge_pages()
  options = cli.read<Options>(program) catch e { return cli.report(e) }
  run(options) catch failure {
    (exit_code, message) = match failure {
      :conflict(lines) => (u8(1), lines)
      :bad_input(line) => (u8(2), replace_control_chars(line))
      :write_failed(line) => (u8(3), line)
    }

    io.print_error("{program}: {message}")
    return exit_code
  }

  0
}
