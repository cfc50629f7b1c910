// The command line. This is the only module that reads or prints anything.
import cli
import io
import printf
import system
import ./invent { DeviceCount, invent }
import ./network { Delay, Faults, Percent }
import ./play { play, traffic_report }
import ./script { Mistake }
import ./world { World }

// Simulates one person's mail on several devices.
type Command =
  | run(file: cli.File?, Run)  // play a script, or standard input, and print each device's inbox
  | invent(Invent)             // print a random script

data Run {
  seed: Int = 1,         // decides the network's luck
  delay: Delay = 5,      // the most minutes that a packet takes
  lose: Percent = 10,    // the percentage of packets that are lost
  repeat: Percent = 10,  // the percentage of packets that arrive twice
  crash: Percent = 2,    // the percentage of arrivals at which a device crashes while saving
  quiet: Bool,           // leave out the closing line about the network
}

data Invent {
  seed: Int = 1,             // decides what happens
  devices: DeviceCount = 3,  // how many devices the user has
  steps: Size = 60,          // how many things happen
}

Command is cli.Cli

type Failure = bad_script(Mistake) | unreadable(Text) | output_lost(Text)

fn run(file: cli.File?, options: Run) {
  bytes = io.reader_or_stdin(file?.path()).read_all() catch e { fail Failure.unreadable("{e}") }
  text = bytes.into_text() else fail Failure.unreadable("the script isn't UTF-8")
  parsed = script.parse(text) catch mistake { fail Failure.bad_script(mistake) }

  faults = Faults { delay: options.delay, lose: options.lose, repeat: options.repeat }
  var world = World.new(parsed.devices, faults, options.crash, options.seed)
  io.with_stdout(add => {
    play(edit world, parsed.steps, lines => {
      for line in lines { add("{printf.replace_control_chars(line)}\n") }
      add("\n")
    })

    if not options.quiet { add("{traffic_report(world)}\n") }
  }) catch e {
    fail Failure.output_lost("{e}")
  }
}

fn print_invented(options: Invent) {
  text = invent(options.seed, options.devices, options.steps)
  io.with_stdout(add => add(text)) catch e { fail Failure.output_lost("{e}") }
}

fn report_error(exit_code: u8, message: Str) -> u8 {
  io.report(exit_code, "triage: {system.unquoted_line(message)}")
}

fn main() -> u8 {
  command = cli.read<Command>("triage") catch e { return cli.report(e) }
  {
    match command {
      :run(file, options) => run(file, options)
      :invent(options) => print_invented(options)
    }
  } catch failure {
    return match failure {
      :bad_script(mistake) => report_error(1, "line {mistake.line_number}: {mistake.problem}")
      :unreadable(message) => report_error(2, message)
      :output_lost(message) => report_error(3, "the output is incomplete: {message}")
    }
  }

  0
}
