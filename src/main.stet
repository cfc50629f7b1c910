// The command line. This is the only module that reads or prints anything.
import cli
import io
import printf
import system
import ./network { Delay, Faults, Percent }
import ./play { play, traffic_report }
import ./script { Mistake }
import ./world { World }

// Simulates one person's mail on several devices.
type Command =
  | run(file: cli.File?, Run)  // play a script, or standard input, and print each device's inbox

data Run {
  seed: Int = 1,         // decides the network's luck
  delay: Delay = 5,      // the most minutes that a packet takes
  lose: Percent = 10,    // the percentage of packets that are lost
  repeat: Percent = 10,  // the percentage of packets that arrive twice
  crash: Percent = 2,    // the percentage of arrivals at which a device crashes while saving
}

Command is cli.Cli

fn run(text: Str, options: Run) {
  parsed = script.parse(text)
  faults = Faults { delay: options.delay, lose: options.lose, repeat: options.repeat }
  var world = World.new(parsed.devices, faults, options.crash, options.seed)
  io.with_stdout(add => {
    play(edit world, parsed.steps, lines => {
      for line in lines { add("{printf.replace_control_chars(line)}\n") }
      add("\n")
    })

    add("{traffic_report(world)}\n")
  })
}

type NotUtf8 {}

fn read_script(file: cli.File?) -> Text {
  bytes = io.reader_or_stdin(file?.path()).read_all()
  bytes.into_text() else fail NotUtf8 {}
}

fn report_error(exit_code: u8, message: Str) -> u8 {
  io.report(exit_code, "triage: {system.unquoted_line(message)}")
}

fn main() -> u8 {
  command = cli.read<Command>("triage") catch e { return cli.report(e) }
  :run(file, options) = command
  text = read_script(file) catch e {
    return match e {
      io.Error(error) => report_error(2, "{error}")
      NotUtf8(_) => report_error(2, "the script isn't UTF-8")
    }
  }

  run(text, options) catch e {
    return match e {
      Mistake(mistake) => report_error(1, "line {mistake.line_number}: {mistake.problem}")
      io.Error(error) => report_error(3, "the output is incomplete: {error}")
    }
  }

  0
}
