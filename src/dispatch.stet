// Hands a command to its function in commands.stet. The claims here hold for every command, so they
// also bind the next one that's added.

import io
import ./command_line { Command }
import ./command_refusal { CommandRefusal }
import ./commands
import ./ids { Range }
import ./pools { Entry, Pool, Refusal, Release, Tenant }
import ./state_file
import ./subuid_file { BadFile }

// Carries out a command, and returns what to print. Any change has been saved by then.
pub fn run(path: Path, command: Command) -> Text {
  proved require not command_line.leaves_root_free(command)

  // A change saves just what the library makes of the pool that was read, at a time since then.
  claim before state_file.encode(saved) {
    if command is :init(bounds, init) {
      is_new_pool(saved, bounds, init.wait, init.reserve)
    } else {
      last state_file.decode returned loaded
        and last Clock.now returned now
        and (after state_file.decode returned _ { Clock.now called })
        and if command is :import(file) {
          last subuid_file.read(file.path()) returned lines
            and saved == imported(loaded, subuid_file.entries(lines), now)
        } else {
          saved == changed(loaded, command, now)
        }
    }
  }

  // A command saves at most once, only to its state file, and never if it only reads.
  claim never uses files except [
    state_file.create,
    state_file.load,
    state_file.update,
    subuid_file.read,
  ]
  claim io.update.calls.size <= 1
  claim before state_file.load(file) { file == path }
  claim before io.update(file) {
    file == path and command is not :init(_, _) | :list | :check(_) | :export(_)
  }

  claim before io.save_new(file, _) { file == path and command is :init(_, _) }

  // A refused command saves nothing. The reason is the library's own, or that of its function.
  claim if fails CommandRefusal(reason) {
    io.update never returned _
      and io.save_new never called
      and last state_file.decode returned loaded
      and match reason {
        :library(refusal) => if command is :export(some(tenant)) {
          loaded.range_of(tenant) is none and refusal is :holds_nothing
        } else {
          last Clock.now returned now and refusal_of(loaded, command, now) == refusal
        }
        :at_line(_, _) => commands.import_file failed CommandRefusal(reason)
        :still_listed(_) => commands.confirm failed CommandRefusal(reason)
        :holds_other(_) => commands.resize failed CommandRefusal(reason)
          or commands.release failed CommandRefusal(reason)
      }
  }

  claim if fails BadFile(_) { io.update never called and io.save_new never called }

  // The rest repeats the code, so that each function's claims hold for the command that was typed.
  // An option has to reach its function even in a run that fails.
  claim match command {
    :resize(tenant, count, expected) => commands.resize(path, tenant, count, expected.range) called
    :release(tenant, expected) => commands.release(path, tenant, expected.range) called
    :confirm(tenant, range, number, confirm) => commands.confirm(
      path,
      tenant,
      Release { range, number: number.value },
      confirm.subuid?.path(),
    ) called
    else => true
  }

  claim if succeeds {
    match command {
      :init(_, _) => commands.init returned result
      :reserve(_) => commands.reserve returned result
      :allocate(tenant, count) => commands.allocate(path, tenant, count) returned result
      :resize(_, _, _) => commands.resize returned result
      :release(_, _) => commands.release returned result
      :confirm(_, _, _, _) => commands.confirm returned result
      :withdraw(tenant, range, number) =>
        commands.withdraw(path, tenant, Release { range, number: number.value }) returned result
      :list => commands.list returned result
      :import(_) => commands.import_file returned result
      :check(file) => commands.check(path, file.path()) returned result
      :export(tenant) => commands.export(path, tenant) returned result
    }
  }

  match command {
    :init(bounds, init) => commands.init(path, bounds, init.wait, init.reserve)
    :reserve(range) => commands.reserve(path, range)
    :allocate(tenant, count) => commands.allocate(path, tenant, count)
    :resize(tenant, count, expected) => commands.resize(path, tenant, count, expected.range)
    :release(tenant, expected) => commands.release(path, tenant, expected.range)
    :confirm(tenant, range, number, confirm) => commands.confirm(
      path,
      tenant,
      Release { range, number: number.value },
      confirm.subuid?.path(),
    )
    :withdraw(tenant, range, number) =>
      commands.withdraw(path, tenant, Release { range, number: number.value })
    :list => commands.list(path)
    :import(file) => commands.import_file(path, file.path())
    :check(file) => commands.check(path, file.path())
    :export(tenant) => commands.export(path, tenant)
  }
}

// The rest of this file defines the terms that the claims use.

spec fn is_new_pool(pool: Pool, bounds: Range, wait: Duration, reserved: [Range]) -> Bool {
  pool.bounds == bounds and pool.waiting_period == wait and every block: pools.Block {
    pool.blocks.has(block) == (block.status is :reserved and reserved.has(block.range))
  }
}

fn changed(take pool: Pool, command: Command, now: Moment) -> Pool {
  match command {
    :reserve(range) => pool.reserve(range, now)
    :allocate(tenant, count) => _ = pool.allocate(tenant, count, now)
    :resize(tenant, count, _) => _ = pool.resize(tenant, count, now)
    :release(tenant, _) => _ = pool.release(tenant, now)
    :confirm(tenant, range, number, _) =>
      pool.confirm(tenant, Release { range, number: number.value })
    :withdraw(tenant, range, number) =>
      _ = pool.withdraw(tenant, Release { range, number: number.value }, now)
    :init(_, _) | :list | :import(_) | :check(_) | :export(_) => {}
  }

  pool
}

fn imported(take pool: Pool, entries: [Entry], now: Moment) -> Pool {
  _ = pool.import_entries(entries, now)
  pool
}

fn refusal_of(pool: Pool, command: Command, now: Moment) -> Refusal? {
  _ = changed(pool, command, now) catch refusal { return refusal }
  none
}
