#!/bin/sh
# Asks a question on a disk that refuses every sync, as an ISO image does. strace plays that disk.
set -eu

if ! strace -f -o /dev/null -e inject=fsync:error=EINVAL true; then
  echo "strace can't inject errors here" > "$SKIP_FILE"
  exit 0
fi

yard() { "$PROGRAM" depot "$@"; }

refusing() {
  error=$1
  shift
  strace -f -o /dev/null -e inject=fsync,fdatasync:error="$error" "$PROGRAM" depot "$@"
}

yard init
yard track IN
echo 'A 1 1' | yard arrive IN

for error in EINVAL EROFS; do
  [ "$(refusing $error lines)" = "track IN: 1 car, 1 kg, 1 cm" ]
done
