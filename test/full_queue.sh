#!/bin/sh
# Starts the built server with no data, and fills a queue to its limits.
exec python3 "$(dirname "$0")/support/full_queue.py"
