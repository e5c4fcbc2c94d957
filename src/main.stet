// The subids command, which drives a pool that's kept in a state file. This file runs one command
// line, and turns the outcome into output and an exit code.

must only panic explicitly

import cli
import io
import system
import ./command_line { Options }
import ./command_refusal { CommandRefusal }
import ./dispatch { run }
import ./state_file { Damaged, HardLinked }
import ./subuid_file { BadFile }

// Code 2 is for a wrong command line too.
table Failure         | code: u8 {
  refused             | 1
  bad_subuid_file     | 2
  no_room             | 3
  room_is_quarantined | 4
  bad_state_file      | 5
  output_lost         | 6
  file_differs        | 7
}

fn failure_for(reason: CommandRefusal) -> Failure {
  match reason {
    :library(refusal) => match refusal {
      :no_room => :no_room
      :room_is_quarantined => :room_is_quarantined
      :already_holds(_) | :in_use(_) | :holds_nothing | :not_in_quarantine => :refused
      :wrong_number | :out_of_numbers | :conflict(_) | :cannot_grow(_) => :refused
    }
    :at_line(_, _) | :still_listed(_) | :holds_other(_) => :refused
  }
}

fn report(failure: Failure, message: Str) -> u8 {
  io.report(failure.code, "subids: {system.unquoted_line(message)}")
}

fn main() -> u8 {
  // The command line is carried out once, and nothing else touches a file or prints a result.
  claim never uses files except [run]
  claim never uses Stdout except [cli.read, cli.report, io.write_stdout]
  claim before run(path, command) {
    run never called
      and last cli.read<Options> returned options
      and path == options.state.path()
      and command == options.command
  }

  claim before io.write_stdout(output) {
    io.write_stdout never called and last run returned text and output == text.bytes
  }

  // These are the exit codes that README.md gives, for a command line that was understood.
  claim after cli.read<Options> returned _ {
    run called
      and (result == 0 or result == 7) == (io.write_stdout returned _)
      and (result == 0 or result == 6 or result == 7) == (run returned _)
      and (result == 7)
        == (io.write_stdout returned _
          and last run(_, command) returned text
          and command is :check(_)
          and text != "")
      and (result == 2) == (run failed BadFile(_))
      and (result == 1 or result == 3 or result == 4) == (run failed CommandRefusal(_))
      and (result == 3) == (run failed CommandRefusal(:library(:no_room)))
      and (result == 4) == (run failed CommandRefusal(:library(:room_is_quarantined)))
      and result <= 7
  }

  options = command_line.read() catch e { return command_line.report_usage(e) }

  output = run(options.state.path(), options.command) catch e {
    return match e {
      CommandRefusal(reason) => report(failure_for(reason), "{reason}")
      BadFile(problem) => report(:bad_subuid_file, "{problem}")
      Damaged(damaged) => report(:bad_state_file, "the state file is damaged: {damaged.reason}")
      HardLinked(_) => report(
        :bad_state_file,
        "the state file has another hard link, so a change would split it into two pools",
      )
      io.Error(error) => report(:bad_state_file, "{error}")
    }
  }

  io.write_stdout(output) catch e {
    return report(:output_lost, "the command succeeded, but its output was lost: {e}")
  }

  if options.command is :check(_) and output != "" { Failure.file_differs.code } else { 0 }
}
