#!/bin/sh
# Runs test/largest.py with every limit reached. Usage: slow/largest.sh PROGRAM
set -e
script=$(realpath "$(dirname "$0")/../test/largest.py")
program=$(realpath "$1")
folder=$(mktemp -d)
trap 'rm -r "$folder"' EXIT
cd "$folder"
PROGRAM=$program PORT=${PORT:-8095} "$script" --full
