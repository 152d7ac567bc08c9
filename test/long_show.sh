#!/bin/sh
# Runs a long show through the built server.
exec python3 "$(dirname "$0")/long_show/check.py" "$PROGRAM"
