#!/bin/sh
# Fills the whole drawing area. PROGRAM is the built program.
set -e
"$(dirname "$0")/../test/large_lot.py" 2000
