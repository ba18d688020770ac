#!/bin/sh
# Tests the output and exit codes of the built program, $PROGRAM. It runs in an empty folder.
set -eu

# Runs a command, saves what it prints in the files out and err, and checks its exit code.
expect_exit() {
  expected_code=$1
  shift
  code=0
  "$@" > out 2> err || code=$?
  if [ "$code" != "$expected_code" ]; then
    echo "$*: expected exit code $expected_code, but got $code: $(cat err)"
    exit 1
  fi
}

expect_text() {
  grep -qF -- "$2" "$1" || { echo "expected '$2' in $1, but got: $(cat "$1")"; exit 1; }
}

printf 'product,width,required\nsalmon,80,\nplum,75,yes\nkelp,75,\n' > products.csv
printf 'shopper,product\na,salmon\nb,salmon\nb,kelp\nc,plum\n' > purchases.csv

expect_exit 0 "$PROGRAM" products.csv purchases.csv --width 160
expect_text out 'Reach: 3 of 3 shoppers (100.0%)'
expect_text out 'Without salmon, 2 shoppers would lose their only choice:'

mv out expected
cat purchases.csv | expect_exit 0 "$PROGRAM" products.csv - --width 160
diff expected out

expect_exit 1 "$PROGRAM" products.csv purchases.csv --width 70
expect_text err 'They need a width of 75, and it has 70.'

expect_exit 2 "$PROGRAM" products.csv missing --width 160
expect_text err 'no such file or folder'

printf 'store,width,kinds\nUeno,160,\nKiosk,70,\n' > stores.csv
printf 'store,shopper,product\nUeno,a,salmon\nKiosk,b,plum\n' > chain.csv
expect_exit 1 "$PROGRAM" products.csv chain.csv --stores stores.csv
expect_text out 'Chain reach: 1 of 2 shoppers (50.0%)'
expect_text err 'store "Kiosk": the required products'

{ echo product,width,required; seq -f '%g,1,' 65535; } > many_products.csv
{ echo store,width,kinds; seq -f '%g,1,' 65536; } > many_stores.csv
expect_exit 2 "$PROGRAM" many_products.csv chain.csv --stores many_stores.csv
expect_text err '65536 stores of 65535 products are too many for one run'

if [ -w /dev/full ]; then
  expect_exit 3 sh -c '"$PROGRAM" products.csv purchases.csv --width 160 > /dev/full'

  # Lost output outranks a conflict, which is still explained.
  expect_exit 3 sh -c '"$PROGRAM" products.csv chain.csv --stores stores.csv > /dev/full'
  expect_text err 'store "Kiosk": the required products'
fi

expect_exit 0 "$PROGRAM" --help
expect_text out usage
expect_text out '--without PRODUCT'
