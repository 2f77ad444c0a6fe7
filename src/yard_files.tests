// Reads, replaces and compares a yard's two files on a simulated machine.
import server/scenarios

pub data Files { pages: List<u8>, journal: List<u8> }

pub fn has_yard(folder: Str) -> Bool { scenarios.read_file_bytes("{folder}/journal") is not none }

pub fn files_in(folder: Str) -> Files {
  Files { pages: bytes_of("{folder}/pages"), journal: bytes_of("{folder}/journal") }
}

fn bytes_of(path: Str) -> List<u8> {
  scenarios.read_file_bytes(path) else panic("a yard has both of its files")
}

pub fn put_files(folder: Str, files: Files) {
  put_pages(folder, files.pages)
  put_journal(folder, files.journal)
}

pub fn put_pages(folder: Str, bytes: [u8]) { scenarios.write_file("{folder}/pages", bytes) }

pub fn put_journal(folder: Str, bytes: [u8]) { scenarios.write_file("{folder}/journal", bytes) }

// The commands have to leave both files of the yard in y as they were, byte for byte.
pub fn expect_no_change(commands: fn()) {
  before = files_in("y")
  commands()
  expect files_in("y") == before
}
