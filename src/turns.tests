// How long a command waits for the store while others keep using it.
import system { FakeDisk }
import tasks
import ./store

with Fs, Disk, FileInfo, FileControl = FakeDisk.new()

// Opens the store again and again for ten seconds, and keeps it open for `hold` each time.
fn keep_asking(start: Duration, hold: Duration) {
  end = Clock.monotonic() + 10s
  _ = tasks.sleep(start)
  while Clock.monotonic() < end {
    _opened = store.open(store.find("yard"), :reading)
    _ = tasks.sleep(hold)
  }
}

fn wait_for_change(start: Duration) -> Duration {
  _ = tasks.sleep(start)
  asked = Clock.monotonic()
  _opened = store.open(store.find("yard"), :writing)
  Clock.monotonic() - asked
}

test "a change gets its turn while two clerks' questions keep overlapping" {
  store.create("yard", Map())
  (waited, _, _) =
    tasks.all(() => wait_for_change(3s), () => keep_asking(0s, 2s), () => keep_asking(1s, 2s))
  expect waited < 3s
}

type Tenths = Int where 1 <= it <= 30

test "a change waits only for the questions that began before it" (
  clerks: [(Tenths, Tenths); 4],
  start: Tenths,
) {
  store.create("yard", Map())
  (waited, _) = tasks.all(
    () => wait_for_change(100ms * start),
    () => tasks.map(clerks, ((first, hold)) => keep_asking(100ms * first, 100ms * hold)),
  )

  // A waiter tries again every 64 ms at worst.
  expect clerks.any(((_, hold)) => waited <= 100ms * hold + 200ms)
}
