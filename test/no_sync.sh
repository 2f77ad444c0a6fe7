#!/bin/sh
# Gives every kind of command to a yard whose disk refuses each sync. strace plays that disk.
set -eu

if ! strace -f -o /dev/null -e inject=fsync:error=EINVAL true; then
  echo "strace can't inject errors here" > "$SKIP_FILE"
  exit 0
fi

yard() { "$PROGRAM" depot "$@"; }

# Prints all that the command does, and its exit code.
refusing() {
  error=$1
  shift
  code=0
  strace -f -o /dev/null -e inject=fsync,fdatasync:error="$error" "$PROGRAM" depot "$@" 2>&1 ||
    code=$?
  echo "exit $code"
}

try_commands() {
  cp -R depot before
  for question in lines check 'where B' 'ahead B' 'list IN' 'tally IN' 'sort IN CHI=OUT --dry-run'; do
    cp -R depot ordinary
    { "$PROGRAM" ordinary $question; echo "exit 0"; } > expected
    rm -r ordinary
    for error in EINVAL EROFS; do refusing $error $question | diff expected -; done
    for error in EIO ENOSPC EOPNOTSUPP; do refusing $error $question | grep -qx 'exit 3'; done
  done

  for error in EINVAL EROFS; do
    refusing $error reverse IN | grep -qx 'exit 3'
    echo 'reverse IN' | refusing $error run | grep -qx 'exit 3'
    echo 'N 1 1' | refusing $error arrive IN | grep -qx 'exit 3'
  done

  diff -r before depot
  rm -r before
}

yard init
printf 'track IN\ntrack OUT\n' | yard run
printf 'A 1 1\nB 2 2 to CHI\n' | yard arrive IN
try_commands

# The pages are in the page file.
seq 12000 | sed 's/.*/C& 1 1/' | yard arrive OUT
try_commands

# A crash has left the last change with no receipt, and then a torn record too.
cp depot/pages earlier
yard weigh A 5
cp earlier depot/pages
try_commands
printf 'torn' >> depot/journal
try_commands
