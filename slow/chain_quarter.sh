#!/bin/sh
# Times and checks $PROGRAM on a chain's purchases for a quarter. It writes 1.3 GB into the working
# folder, and takes several minutes.
exec "$(dirname "$0")/../test/chain.py" 30000000
