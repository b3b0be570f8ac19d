#!/bin/sh
# Runs the largest build that's allowed through the built server.
exec python3 "$(dirname "$0")/support/largest.py" "$PROGRAM"
