// The command: reads the files, runs the search and prints the report.
import cli
import cores
import io
import printf { replace_control_chars }
import ./chain_report
import ./codes
import ./input { BadInput, NotUtf8 }
import ./plans { Plan }
import ./products
import ./purchases
import ./report
import ./search
import ./shelf { Product, Range, Shelf, required_fit }
import ./source { Source }
import ./stores

const program = "shelf-range"

// Picks products for a shelf, so that many different shoppers find something they buy.
data Options {
  products: cli.File,          // a CSV file with the columns product, width and required
  purchases: cli.FileOrDash,   // a CSV file with the columns shopper and product, or - for stdin
  width: Size?,                // the shelf's width, in the same unit as the products' widths
  kinds: Size?,                // the most kinds of product to stock
  stores: cli.File?,           // a CSV file with the columns store, width and kinds, for a chain
  without: List<cli.AnyText>,  // rule out this product, which can't be a required one
  summary: Bool,               // count the shoppers who depend on each product, but don't list them
}
  where width is not none or stores is not none, "--width is needed, or else --stores",
    width is none or stores is none, "--width can't be given with --stores",
    kinds is none or stores is none, "--kinds can't be given with --stores"

Options is cli.Cli {
  products as "PRODUCTS",
  purchases as "PURCHASES",
  width as "-w --width",
  kinds as "-k --kinds",
  stores as "--stores FILE",
  without as "--without PRODUCT",
  summary as "-s --summary"
}

fn Options.ruled_out(self) -> List<Text> { @without.map(name => name.text()) }

spec fn Options.rules_out(self, product: Product) -> Bool {
  any name in @without { name.text() == product.name }
}

// `available` is the listed products that aren't ruled out, in order. It has all the required ones,
// and every name that was given is a listed one.
spec fn Options.leaves(self, listed: [Product], available: [Product]) -> Bool {
  available == listed.filter(product => not @rules_out(product))
    and (every product in listed {
      if product.is_required { available.has(product) }
    })
    and every name in @without {
      any product in listed { product.name == name.text() }
    }
}

spec fn Options.rules_out_none_of(self, range: Range) -> Bool {
  every member in range.members { not @rules_out(range.products[member]) }
}

// The ways that a run can fail. Each one holds the message for the user.
type Failure = conflict(Text) | bad_input(Text) | write_failed(Text)

// Runs the reader of a file, or of standard input if there's no path, and words its failure.
fn load<T: Owned>(path: Path?, reader: fn(Source) -> T fails io.Error | NotUtf8 | BadInput) -> T {
  name = if path is some(file) { "{file}" } else { "standard input" }
  source.read_unchanged(path, reader) catch failure {
    fail Failure.bad_input(match failure {
      io.Error(e) => e.unquoted()
      NotUtf8(_) => "{name}: it isn't UTF-8 text"
      BadInput(e) => "{name}: line {e.line}: {e.problem.message()}"
    })
  }
}

fn read_text(file: Source) -> Text { file.reader().read_all().into_text() else fail NotUtf8 {} }

// Returns the products that a range may be chosen from.
fn load_available(options: Options) -> List<Product> {
  listed = load(options.products.path(), file => products.parse(read_text(file)))
  products.without(listed, options.ruled_out()) catch refusal {
    fail Failure.bad_input("--without: {refusal.message()}")
  }
}

const unlisted_product = "was bought, but isn't a listed product and can't be chosen"
const unlisted_store = "isn't a listed store, so its purchases aren't counted"

fn warn_of_unlisted(names: [Text], problem: Str) {
  first = names.first() else return
  others = if names.size > 1 { " (and {names.size - 1} more like it)" } else { "" }
  io.print_error("{program}: warning: \"{replace_control_chars(first)}\" {problem}{others}")
}

// A report prints beside parallel work, where the function that `with_stdout` passes can't be
// called. That still fails if any of what `print` writes is lost.
inline fn with_output(print: fn()) {
  io.with_stdout(_ => print()) catch e {
    fail Failure.write_failed("the output is incomplete: {e.text()}")
  }
}

fn run_shelf(options: Options, available: [Product]) {
  proved require every product in available { not options.rules_out(product) }

  // The range that's printed is the search's, for the shelf and the files that were given.
  claim before report.print_range(history, range, _, _, _) {
    options.width == range.shelf.width
      and options.kinds == range.shelf.max_kinds
      and range.products == available
      and any purchases.load(_, for_products, _, _) returned bought {
        for_products == available and identical(history, bought.history)
      }
      and any search.choose(searched, _) returned chosen {
        identical(searched, history) and chosen == range
      }
  }

  // Nothing that's ruled out is proposed.
  claim before report.print_range(_, range, _, _, _) { options.rules_out_none_of(range) }

  // After a conflict, nothing is proposed, and the purchases aren't read.
  claim before purchases.load(_, _, _, _) { Range.of_required returned _ }
  claim if succeeds { report.print_range called }

  // A conflict is reported exactly when the required products don't fit.
  claim (fails Failure.conflict(_)) == (Range.of_required failed _)
  claim before Range.of_required(for_products, shelf) {
    options.width == shelf.width and options.kinds == shelf.max_kinds and for_products == available
  }

  required = Range.of_required(available, Shelf {
    width: options.width else panic("without --stores, there's a --width"),
    max_kinds: options.kinds,
  }) catch conflict {
    fail Failure.conflict(report.describe_conflict(conflict))
  }

  ruled_out = options.ruled_out()
  bought = load(options.purchases.path(), file => purchases.load(file, available, ruled_out))
  warn_of_unlisted(bought.unlisted, unlisted_product)

  range = search.choose(bought.history, required)
  with_output(() => {
    report.print_range(bought.history, range, not options.summary, bytes => Stdout.write(bytes))
  })
}

// Returns the exit code.
fn run_chain(options: Options, available: [Product], stores_path: Path) -> u8 {
  proved require every product in available { not options.rules_out(product) }

  // The plans that are printed are those chosen for the files that were given.
  claim before chain_report.print_chain(shown, shown_products, listed_stores, store_plans, _, _) {
    shown_products == available
      and (any stores.parse(_) returned parsed { parsed == listed_stores })
      and (any purchases.load_chain(_, for_products, _, for_stores, _) returned bought {
        for_products == available and for_stores == listed_stores and identical(bought.chain, shown)
      })
      and any plans.choose(searched, for_products, for_stores) returned planned {
        identical(searched, shown)
          and for_products == available
          and for_stores == listed_stores
          and planned == store_plans
      }
  }

  // Nothing that's ruled out is proposed for any store.
  claim before chain_report.print_chain(_, _, _, store_plans, _, _) {
    every plan in store_plans {
      if plan is :range(range) { options.rules_out_none_of(range.chosen) }
    }
  }

  // Whatever the conflicts, there's a report, and 0 means that there were none.
  claim if succeeds {
    any chain_report.print_chain(_, _, listed_stores, _, _, _) returned _ {
      result == if listed_stores.all(store => required_fit(available, store.shelf)) { 0 } else { 1 }
    }
  }

  listed_stores = load(stores_path, file => stores.parse(read_text(file)))
  if not codes.has_codes_for(listed_stores.size, available.size) {
    fail Failure.bad_input(
      "{stores_path}: {listed_stores.size} stores of {available.size} products are too many for one run"
    )
  }

  ruled_out = options.ruled_out()
  bought = load(
    options.purchases.path(),
    file => purchases.load_chain(file, available, ruled_out, listed_stores),
  )
  warn_of_unlisted(bought.unlisted.stores.keys(), unlisted_store)
  warn_of_unlisted(bought.unlisted.products.keys(), unlisted_product)

  store_plans = plans.choose(bought.chain, available, listed_stores)
  for at, plan in store_plans {
    :conflict(conflict) = plan else continue
    name = replace_control_chars(listed_stores[at].name)
    io.print_error("{program}: store \"{name}\": {report.describe_conflict(conflict)}")
  }

  with_output(() => {
    chain_report.print_chain(
      bought.chain,
      available,
      listed_stores,
      store_plans,
      not options.summary,
      bytes => Stdout.write(bytes),
    )
  })

  if store_plans.all(Plan.has_range) { 0 } else { 1 }
}

// Returns the exit code.
fn run(options: Options) -> u8 {
  // Either kind of run chooses from the listed products that aren't ruled out.
  claim before run_shelf(given, available) {
    given == options and any products.parse(_) returned listed { options.leaves(listed, available) }
  }

  claim before run_chain(given, available, _) {
    given == options and any products.parse(_) returned listed { options.leaves(listed, available) }
  }

  available = load_available(options)
  if options.stores is some(file) { return run_chain(options, available, file.path()) }
  run_shelf(options, available)
  0
}

fn main() -> u8 {
  cores.use_huge_pages()
  options = cli.read<Options>(program) catch e { return cli.report(e) }
  run(options) catch failure {
    (exit_code, message) = match failure {
      :conflict(lines) => (u8(1), lines)
      :bad_input(line) => (u8(2), replace_control_chars(line))
      :write_failed(line) => (u8(3), line)
    }

    io.print_error("{program}: {message}")
    exit_code
  }
}
