// The subids command, which drives a pool that's kept in a state file.

must only panic explicitly

import cli
import io
import system
import ./command_line { Command, Options }
import ./command_refusal { CommandRefusal }
import ./conditions
import ./ids { Id, Range }
import ./listing
import ./pools { Entry, Pool, Refusal, Release, Tenant }
import ./state_file { Damaged, HardLinked }
import ./subuid_file { BadFile }

// Code 2 is for a wrong command line too.
table Failure         | code: u8 {
  refused             | 1
  bad_subuid_file     | 2
  no_room             | 3
  room_is_quarantined | 4
  bad_state_file      | 5
  output_lost         | 6
  file_differs        | 7
}

// Carries out a command, and returns what to print. Any change has been saved by then.
fn run(path: Path, command: Command) -> Text {
  proved require not command_line.leaves_root_free(command)

  // A change saves just what the library makes of the pool that was read, at a time since then.
  claim before state_file.encode(saved) {
    if command is :init(bounds, init) {
      is_new_pool(saved, bounds, init.wait, init.reserve)
    } else {
      last state_file.decode returned loaded
        and last Clock.now returned now
        and (after state_file.decode returned _ { Clock.now called })
        and if command is :import(file) {
          last subuid_file.read(file.path()) returned lines
            and saved == imported(loaded, subuid_file.entries(lines), now)
        } else {
          saved == changed(loaded, command, now)
        }
    }
  }

  // A confirmation is never saved if its subuid file gives anyone an ID in its range.
  claim before state_file.encode(_) {
    if command is :confirm(_, range, _, confirm) and confirm.subuid is some(file) {
      last subuid_file.read(file.path()) returned lines and every line in lines {
        every id: Id { not (range.has(id) and line.entry.range.has(id)) }
      }
    }
  }

  // With --expect, the pool is changed only if the tenant held exactly that range.
  claim before state_file.encode(saved) {
    if command is :resize(tenant, _, expected) | :release(tenant, expected)
        and expected.range is some(range) {
      last state_file.decode returned loaded
        and (loaded.range_of(tenant) == range or saved == loaded)
    }
  }

  // A new pool can't give anyone root's ID.
  claim before state_file.create(_, pool) {
    every now: Moment { not pools.is_free(pool, Range { first: 0, last: 0 }, now) }
  }

  claim never uses files except [
    state_file.create,
    state_file.load,
    state_file.update,
    subuid_file.read,
  ]
  claim io.update.calls.size <= 1
  claim before state_file.load(file) { file == path }
  claim before io.update(file) {
    file == path and command is not :init(_, _) | :list | :check(_) | :export(_)
  }

  claim before io.save_new(file, _) { file == path and command is :init(_, _) }

  // A command succeeds only once it's saved, and prints the range that's in the saved pool.
  claim if succeeds {
    match command {
      :init(_, _) => io.save_new returned _ and result == ""
      :reserve(_) | :confirm(_, _, _, _) => io.update returned _ and result == ""
      :allocate(tenant, count) => io.update returned _
        and last state_file.encode(saved) returned _
        and saved.range_of(tenant) is some(range)
        and range.size() == count
        and result == "{tenant}:{range.first}:{count}\n"
      :resize(tenant, count, _) => io.update returned _
        and last state_file.decode returned loaded
        and loaded.range_of(tenant) is some(held)
        and last state_file.encode(saved) returned _
        and saved.range_of(tenant) is some(range)
        and range.first == held.first
        and range.size() == count
        and result == "{tenant}:{range.first}:{count}\n"
      :release(tenant, _) => io.update returned _
        and last state_file.decode returned loaded
        and loaded.range_of(tenant) is some(range)
        and last state_file.encode(saved) returned _
        and awaits_confirmation(saved, tenant, range, loaded.next_number)
        and result == "{range} {loaded.next_number}\n"
      :withdraw(tenant, range, _) => io.update returned _
        and last state_file.decode returned loaded
        and last state_file.encode(saved) returned _
        and awaits_confirmation(saved, tenant, range, loaded.next_number)
        and result == "{range} {loaded.next_number}\n"
      :list => last state_file.load returned loaded
        and last Clock.now returned now
        and result == listing.text(loaded, now)
      :import(_) => io.update returned _
        and last Pool.import_entries returned counts
        and result == "added={counts.added} present={counts.present} ignored={counts.ignored}\n"
      :check(file) => last subuid_file.read(file.path()) returned lines
        and last state_file.load returned loaded
        and last Clock.now returned now
        and result == listing.differences(loaded, subuid_file.entries(lines), now)
      :export(tenant) =>
        last state_file.load returned loaded and result == listing.exported(loaded, tenant)
    }
  }

  // A command is only refused for the reason that's given, and nothing was saved.
  claim if fails CommandRefusal(reason) {
    io.update never returned _
      and io.save_new never called
      and last state_file.decode returned loaded
      and match reason {
        :library(refusal) => if command is :export(some(tenant)) {
          loaded.range_of(tenant) is none and refusal is :holds_nothing
        } else {
          last Clock.now returned now and refusal_of(loaded, command, now) == refusal
        }
        :at_line(number, refusal) => last Clock.now returned now
          and last subuid_file.read returned lines
          and import_refusal(loaded, subuid_file.entries(lines), now) == refusal
          and refusal is :conflict(finding)
          and lines.has(subuid_file.Line { number, entry: finding.entry })
        :still_listed(line) => command is :confirm(_, range, _, confirm)
          and last Clock.now returned now
          and refusal_of(loaded, command, now) is none
          and confirm.subuid is some(file)
          and last subuid_file.read(file.path()) returned lines
          and lines.first_where(listed => listed.entry.range.overlaps(range)) == line
        :holds_other(held) => command is :resize(tenant, _, expected) | :release(tenant, expected)
          and loaded.range_of(tenant) == held
          and expected.range is some(range)
          and held != range
          and not (command is :resize(_, count, _)
            and held.first == range.first
            and held.size() == count)
      }
  }

  claim if fails BadFile(_) { io.update never called and io.save_new never called }

  match command {
    :init(bounds, init) => {
      state_file.create(path, Pool.new(bounds, init.wait, init.reserve))
      ""
    }
    :reserve(range) => {
      change_pool(path, (edit pool, now) => pool.reserve(range, now))
      ""
    }
    :allocate(tenant, count) => {
      range = change_pool(path, (edit pool, now) => pool.allocate(tenant, count, now))
      listing.subuid_line(Entry { tenant, range })
    }
    :resize(tenant, count, expected) => {
      range = change_pool(path, (edit pool, now) => {
        conditions.check_expected(pool.range_of(tenant), expected.range, count)
        pool.resize(tenant, count, now).range
      })

      listing.subuid_line(Entry { tenant, range })
    }
    :release(tenant, expected) => {
      release = change_pool(path, (edit pool, now) => {
        conditions.check_expected(pool.range_of(tenant), expected.range)
        pool.release(tenant, now)
      })

      listing.release_line(release)
    }
    :confirm(tenant, range, number, confirm) => {
      lines = if confirm.subuid is some(file) { subuid_file.read(file.path()) } else { [] }
      change_pool(path, (edit pool, _) => {
        // The library's refusal comes first. After either, the edited pool isn't saved.
        pool.confirm(tenant, Release { range, number: number.value })
        conditions.check_unlisted(range, lines)
      })

      ""
    }
    :withdraw(tenant, range, number) => {
      named = Release { range, number: number.value }
      release = change_pool(path, (edit pool, now) => pool.withdraw(tenant, named, now))
      listing.release_line(release)
    }
    :list => listing.text(state_file.load(path), Clock.now())
    :import(file) => import_lines(path, subuid_file.read(file.path()))
    :check(file) => {
      entries = subuid_file.entries(subuid_file.read(file.path()))
      listing.differences(state_file.load(path), entries, Clock.now())
    }
    :export(tenant) => listing.exported(state_file.load(path), tenant) catch Refusal(refusal) {
      fail CommandRefusal.library(refusal)
    }
  }
}

// Every change to a saved pool goes through here, which makes the library's refusal the command's.
fn change_pool<T: Owned>(
  path: Path,
  change: pure fn(edit Pool, Moment) -> T fails Refusal | CommandRefusal,
) -> T {
  state_file.update(path, (edit pool, now) => {
    change(edit pool, now) catch Refusal(refusal) { fail CommandRefusal.library(refusal) }
  })
}

fn import_lines(path: Path, lines: [subuid_file.Line]) -> Text {
  entries = subuid_file.entries(lines)
  counts = change_pool(path, (edit pool, now) => {
    pool.import_entries(entries, now) catch refusal {
      :conflict(finding) = refusal else fail refusal
      line = lines.first_where(line => line.entry == finding.entry)
        else panic("the conflict is one of the entries")
      fail CommandRefusal.at_line(line.number, refusal)
    }
  })

  "added={counts.added} present={counts.present} ignored={counts.ignored}\n"
}

fn failure_for(reason: CommandRefusal) -> Failure {
  match reason {
    :library(refusal) => match refusal {
      :no_room => :no_room
      :room_is_quarantined => :room_is_quarantined
      :already_holds(_) | :in_use(_) | :holds_nothing | :not_in_quarantine => :refused
      :wrong_number | :out_of_numbers | :conflict(_) | :cannot_grow(_) => :refused
    }
    :at_line(_, _) | :still_listed(_) | :holds_other(_) => :refused
  }
}

fn report(failure: Failure, message: Str) -> u8 {
  io.report(failure.code, "subids: {system.unquoted_line(message)}")
}

fn main() -> u8 {
  // The command line is carried out once, and nothing else touches a file or prints a result.
  claim never uses files except [run]
  claim never uses Stdout except [cli.read, cli.report, io.write_stdout]
  claim before run(path, command) {
    run never called
      and last cli.read<Options> returned options
      and path == options.state.path()
      and command == options.command
  }

  claim before io.write_stdout(output) {
    io.write_stdout never called and last run returned text and output == text.bytes
  }

  // These are the exit codes that README.md gives, for a command line that was understood.
  claim after cli.read<Options> returned _ {
    run called
      and (result == 0 or result == 7) == (io.write_stdout returned _)
      and (result == 0 or result == 6 or result == 7) == (run returned _)
      and (result == 7)
        == (io.write_stdout returned _
          and last run(_, command) returned text
          and command is :check(_)
          and text != "")
      and (result == 2) == (run failed BadFile(_))
      and (result == 1 or result == 3 or result == 4) == (run failed CommandRefusal(_))
      and (result == 3) == (run failed CommandRefusal(:library(:no_room)))
      and (result == 4) == (run failed CommandRefusal(:library(:room_is_quarantined)))
      and result <= 7
  }

  options = command_line.read() catch e { return command_line.report_usage(e) }

  output = run(options.state.path(), options.command) catch e {
    return match e {
      CommandRefusal(reason) => report(failure_for(reason), "{reason}")
      BadFile(problem) => report(:bad_subuid_file, "{problem}")
      Damaged(damaged) => report(:bad_state_file, "the state file is damaged: {damaged.reason}")
      HardLinked(_) => report(
        :bad_state_file,
        "the state file has another hard link, so a change would split it into two pools",
      )
      io.Error(error) => report(:bad_state_file, "{error}")
    }
  }

  io.write_stdout(output) catch e {
    return report(:output_lost, "the command succeeded, but its output was lost: {e}")
  }

  if options.command is :check(_) and output != "" { Failure.file_differs.code } else { 0 }
}

// The rest of this file defines the terms that the claims use.

spec fn is_new_pool(pool: Pool, bounds: Range, wait: Duration, reserved: [Range]) -> Bool {
  pool.bounds == bounds and pool.waiting_period == wait and every block: pools.Block {
    pool.blocks.has(block) == (block.status is :reserved and reserved.has(block.range))
  }
}

spec fn awaits_confirmation(pool: Pool, tenant: Tenant, range: Range, number: Int) -> Bool {
  any block in pool.blocks {
    block.range == range
      and block.status is :quarantined(held)
      and held.tenant == tenant
      and held.number == number
      and not held.is_confirmed
  }
}

fn changed(take pool: Pool, command: Command, now: Moment) -> Pool {
  match command {
    :reserve(range) => pool.reserve(range, now)
    :allocate(tenant, count) => _ = pool.allocate(tenant, count, now)
    :resize(tenant, count, _) => _ = pool.resize(tenant, count, now)
    :release(tenant, _) => _ = pool.release(tenant, now)
    :confirm(tenant, range, number, _) =>
      pool.confirm(tenant, Release { range, number: number.value })
    :withdraw(tenant, range, number) =>
      _ = pool.withdraw(tenant, Release { range, number: number.value }, now)
    :init(_, _) | :list | :import(_) | :check(_) | :export(_) => {}
  }

  pool
}

fn imported(take pool: Pool, entries: [Entry], now: Moment) -> Pool {
  _ = pool.import_entries(entries, now)
  pool
}

fn refusal_of(pool: Pool, command: Command, now: Moment) -> Refusal? {
  _ = changed(pool, command, now) catch refusal { return refusal }
  none
}

fn import_refusal(pool: Pool, entries: [Entry], now: Moment) -> Refusal? {
  _ = imported(pool, entries, now) catch refusal { return refusal }
  none
}
