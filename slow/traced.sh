#!/bin/sh
# Times the built program, $PROGRAM, on a traced cap of 10,000 segments at every count of places.
exec "$(dirname "$0")/../test/traced.py" --full-size
