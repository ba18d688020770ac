// Mistakes in the options or the files exit with 2, and are put in words.
import server/scenarios { run_command, write_file }
import ./setup { Files, chain_command, demo, refusal, rice_balls, with_files }

test "bad input exits with 2, and says where" with scenarios {
  with_files(demo, () => {
    write_file("bad.csv", "product,width,required\na,1,\na,2,\n")
    expect run_command("bad.csv purchases.csv -w 1")
      == refusal("bad.csv: line 3: the product \"a\" is listed twice")
    expect run_command("products.csv - -w 99", input: "shopper,product\n,plum\n")
      == refusal("standard input: line 2: the shopper is blank")
    expect run_command("products.csv - -w 99", input: [0x8d, 0xf8])  // This is 鮭 in Shift JIS.
      == refusal("standard input: it isn't UTF-8 text")
    expect run_command("products.csv x -w 99") == refusal("x: no such file or folder")
    for options in ["", "-w -1", "-w 7.5", "-w 99 -k -1"] {
      result = run_command("products.csv purchases.csv {options}")
      expect result.exit_code == 2 and result.stdout == ""
    }
  })
}

test "the shelves come from either --stores or the other options" with scenarios {
  purchases = "store,shopper,product\nUeno,c1,salmon\n"
  stores = "store,width,kinds\nUeno,240,\n"
  with_files(Files { products: rice_balls, purchases, stores }, () => {
    expect run_command("{chain_command} --kinds 12")
      == refusal("--kinds can't be given with --stores (see --help)")
    expect run_command("{chain_command} --width 240")
      == refusal("--width can't be given with --stores (see --help)")
    expect run_command("products.csv purchases.csv --kinds 12")
      == refusal("--width is needed, or else --stores (see --help)")
  })
}

test "each mistake in the products is put in words" with scenarios {
  with_files(demo, () => {
    mistakes: List<(Text, Text)> = [
      ("product,width\n", "line 1: the header has no column named \"required\""),
      (
        "product,width,required,width\n",
        "line 1: the header has more than one column named \"width\"",
      ),
      (
        "product,width,required\na,0,\n",
        "line 2: the width \"0\" isn't a whole number from 1 to 9223372036854775807",
      ),
      (
        "product,width,required\na,1,\u{1b}\n",
        "line 2: required is \"\u{fffd}\", but has to be yes, no or empty",
      ),
    ]
    for (text, message) in mistakes {
      write_file("bad.csv", text)
      expect run_command("bad.csv purchases.csv -w 1") == refusal("bad.csv: {message}")
    }

    write_file("bad.csv", concat(["product,width\n", [0x8d, 0xf8]]))
    expect run_command("bad.csv purchases.csv -w 1") == refusal("bad.csv: it isn't UTF-8 text")
  })
}

test "a mistake in a chain's files exits with 2, and outranks a conflict" with scenarios {
  purchases = "store,shopper,product\nUeno,c1,salmon\n,c2,kelp\n"
  stores = "store,width,kinds\nKiosk,70,\nUeno,240,\n"
  with_files(Files { products: rice_balls, purchases, stores }, () => {
    expect run_command(chain_command) == refusal("purchases.csv: line 3: the store is blank")

    write_file("purchases.csv", "store,shopper,product\nUeno,c1,salmon\n")
    write_file("stores.csv", "store,width,kinds\nUeno,240,\nKanda,160,2\nUeno,200,3\n")
    expect run_command(chain_command)
      == refusal("stores.csv: line 4: the store \"Ueno\" is listed twice")
    write_file("stores.csv", "store,width,kinds\nKiosk,70,\nUeno,240,-1\n")
    expect run_command(chain_command) == refusal(
      "stores.csv: line 3: kinds is \"-1\", but has to be a whole number from 0 to 72057594037927936"
    )
    write_file("stores.csv", concat(["store,width\n", [0x8d, 0xf8]]))
    expect run_command(chain_command) == refusal("stores.csv: it isn't UTF-8 text")
    expect run_command("products.csv purchases.csv --stores x")
      == refusal("x: no such file or folder")
  })
}
