// Keeps a Pool in a JSON file. Every write is all or nothing, and is durable when it returns.

import file_details
import io
import json { Json }
import time
import ./command_refusal { CommandRefusal }
import ./ids { Range }
import ./pools { Block, Pool, ReleaseNumber }

type WaitingSeconds = time.Seconds where it >= 0s, "can't be negative"

data SavedPool {
  bounds: Range,
  waiting_period: WaitingSeconds,
  blocks: List<Block>,  // With a default, a file that lost these would look like an empty pool.
  next_number: ReleaseNumber = 1,  // Files from before releases were numbered don't have this.
}

SavedPool is Json {
  is_saved = true
  waiting_period as "waiting_seconds"
}

// The file doesn't hold a pool. It's left as it is, since starting afresh would give out live IDs.
pub data Damaged { reason: Text }

// The file has another name. A save replaces just one, so the other would keep the old pool and
// give out the same IDs again.
pub data HardLinked {}

// Saves a new pool. Fails with `:exists` if a file is already there, which is then durable too.
pub fn create(path: Path, pool: Pool) {
  claim never uses files except [files.read, io.save_new, io.sync_parent]
  claim before io.save_new(file, contents) { file == path and contents == encode(pool).bytes }
  claim if succeeds { io.save_new returned _ }

  // A file that's found there is synced, or else the failure to sync it is what's reported.
  claim after io.save_new failed io.Error { reason: :exists, .. } {
    is_synced(path)
      or (any file_details.resolve_link(_) failed error { fails io.Error(error) })
      or any io.sync_parent(_) failed error { fails io.Error(error) }
  }

  io.save_new(path, encode(pool)) catch error {
    if error.reason is :exists { finish_last_save(path) }
    fail error
  }
}

// Returns the saved pool, which a power loss can no longer undo.
pub fn load(path: Path) -> Pool {
  claim never uses files except [files.read, io.sync_parent]
  claim if succeeds {
    last io.read(path) returned contents and try_decode(contents) == result
  }

  claim if succeeds {
    after io.read returned _ { is_synced(path) }
  }

  pool = decode(io.read(path))
  finish_last_save(path)
  pool
}

// Loads the pool, lets `change` edit it, and saves it, while other updates of the file wait. If
// `change` fails, nothing is written. It's given the time when its turn came, so that a wait for
// the file doesn't count toward a quarantine. Fails with `HardLinked` if the file has another name.
pub fn update<T: Owned>(
  path: Path,
  change: pure fn(edit Pool, Moment) -> T fails CommandRefusal,
) -> T {
  claim never uses files except [files.read, io.update, io.sync_parent]
  claim before io.update(file) { file == path and io.update never called }
  claim if succeeds { io.update returned _ }
  claim if fails CommandRefusal(_) { io.update never returned _ and is_synced(path) }

  // A sync before its turn would miss a save that was killed while it waited.
  claim if fails CommandRefusal(_) {
    after decode returned _ { is_synced(path) }
  }

  var answer: T? = none
  io.update(path, contents => {
    // These are about one turn. `io.update` saves what it returns, and nothing if it fails.
    claim before decode(read) { contents is some(bytes) and read == bytes }
    claim if succeeds { decode returned _ and Clock.now called }
    claim if succeeds { last encode returned text and result == text.bytes }
    claim if succeeds {
      last file_details.metadata(path, true) returned some(file) and file.links <= 1
    }

    var pool = decode(contents else fail io.error(path, :missing))
    check_has_one_name(path)
    answer = change(edit pool, Clock.now())
    encode(pool).into_bytes()
  }) catch e {
    // A refusal reports on the pool too, and may name a tenant's range.
    if e is CommandRefusal(_) { finish_last_save(path) }
    fail e
  }

  answer else panic("io.update returned without calling its closure")
}

// A save that's still running, or was killed, may have renamed its file and not yet synced the
// folder. Call this after looking at the file, and before telling anyone what was there.
fn finish_last_save(path: Path) { io.sync_parent(file_details.resolve_link(path)) }

// A symbolic link isn't a second name, since a save replaces the file that it leads to.
fn check_has_one_name(path: Path) {
  file = file_details.metadata(path, follow: true) else fail io.error(path, :missing)
  if file.links > 1 { fail HardLinked {} }
}

// Whatever is saved is accepted when it's read, and is the same pool.
pub proof fn reads_back(pool: Pool) { claim try_decode(encode(pool)) == pool }

fn try_decode(contents: [u8]) -> Pool? {
  decode(contents) catch _ { none }
}

fn encode(pool: Pool) -> Text {
  saved = SavedPool {
    bounds: pool.bounds,
    waiting_period: pool.waiting_period,
    blocks: pool.blocks,
    next_number: pool.next_number,
  }

  json.pretty(json.encode(saved)) + "\n"
}

fn decode(contents: [u8]) -> Pool {
  // A pool is never made up, or repaired by leaving something out.
  claim if succeeds {
    last json.decode_saved<SavedPool>(contents) returned parsed
      and result.bounds == parsed.bounds
      and result.waiting_period == parsed.waiting_period
      and result.blocks == parsed.blocks
      and result.next_number == parsed.next_number
  }

  saved = json.decode_saved<SavedPool>(contents) catch e { fail Damaged { reason: "{e}" } }
  Pool.restore(saved.bounds, saved.waiting_period, saved.blocks, saved.next_number)
    else fail Damaged {
      reason: "its ranges overlap, are out of order, leave the pool or repeat a tenant, "
        + "or its next release number is too low",
    }
}

spec fn is_synced(path: Path) -> Bool {
  last file_details.resolve_link(path) returned file and io.sync_parent(file) returned _
}
