// Runs one command after another on a store, most of them with a fault, so that each has to cope
// with what the earlier ones left behind.
import io
import random { Rng }
import system { FakeDisk }
import ./journal { Images, page_size }
import ./store { Store }

// Each change adds four pages, and rewrites the first page and some of the others.
fn written_by(change: Int) -> Images {
  var images: Images = Map()
  for id in 0..4 * change + 4 {
    if id == 0 or id >= 4 * change or id % 5 == change % 5 {
      images[u32(id)] = [u8(change); page_size]
    }
  }

  images
}

// Returns the last change that the store has. It has to have all of each one up to that.
fn last_change(opened: Store) -> Int {
  last = Int(opened.read(0)[0])
  var expected: Images = Map()
  for change in 0..=last {
    for id, image in written_by(change) { expected[id] = image }
  }

  for id, image in expected {
    found = opened.read(id)
    expect found == image
  }

  last
}

type Command = question | change | change_and_checkpoint

// Returns the last change that a clerk knows of afterward, from an answer or a report.
fn run(command: Command, known: Int) -> Int {
  var told = known
  {
    var opened =
      store.open(store.find("yard"), if command is :question { :reading } else { :writing })
    told = last_change(opened)
    expect told >= known
    if command is not :question {
      opened.commit(written_by(told + 1))
      told += 1
    }

    if command is :change_and_checkpoint { opened.checkpoint() }
  } catch io.Error(_) {}

  told
}

type Fault = no_fault | error | two_errors | failed_sync | kill | power_cut

fn run_with_fault(edit disk: FakeDisk, edit rng: Rng, known: Int) -> Int {
  fault = Fault.all[rng.below(Fault.all.size)]
  command = Command.all[rng.below(Command.all.size)]
  at = rng.below(14)
  match fault {
    :no_fault => {}
    :error => disk.failing_changes = [at]
    :two_errors => disk.failing_changes = [at, rng.below(2)]
    :failed_sync => disk.failing_syncs = 1
    :kill => disk.snapshot_at = at
    :power_cut => disk.power_loss_after = at
  }

  var told = known
  with Fs, Disk, FileInfo, FileControl = edit disk { told = run(command, known) }
  if disk.has_snapshot() {
    disk = disk.at_snapshot()
    told = known
  }

  if fault is :power_cut or rng.below(6) == 0 {
    disk.restart(rng.below(1000))
  } else if rng.below(8) == 0 {
    disk.drop_cache()
  }

  disk.failing_changes = []
  disk.failing_syncs = 0
  disk.snapshot_at = -1
  disk.power_loss_after = -1
  told
}

test "through any run of faults, what a clerk was told stays so, and the store goes on" (
  seed: u32,
  has_id: Bool,
  garbles_torn_writes: Bool,
  shows_freed_blocks: Bool,
  truncate_always_writes: Bool,
) {
  set_time_limit(120s)
  var disk = FakeDisk.new(), rng = random.new(seed), known = 0
  disk.garbles_torn_writes = garbles_torn_writes
  disk.shows_freed_blocks = shows_freed_blocks
  disk.truncate_always_writes = truncate_always_writes
  with Fs, Disk, FileInfo, FileControl = edit disk {
    if has_id {
      store.create("yard", written_by(0))
    } else {
      store.create_without_id("yard", written_by(0))
    }
  }

  for _ in 0..40 { known = run_with_fault(edit disk, edit rng, known) }

  with Fs, Disk, FileInfo, FileControl = edit disk { expect run(:change, known) > known }
}
