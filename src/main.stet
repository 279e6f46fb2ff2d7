// The command, which is the only module that reads or prints anything.
import cli
import io
import printf
import system
import ./cluster { Cluster }
import ./report
import ./script

// Runs a script on simulated storage nodes, and prints the family tree of ranges and each scan.
data Options {
  file: cli.FileOrDash,  // the script, or - for standard input
  seed: u64 = 1,         // chooses the network's delays and losses
  trace: Bool,           // also list each split, merge and stage of a move
  summary: Bool,         // print only what each node holds at the end
}

Options is cli.Cli { file as "SCRIPT" }

fn main() -> u8 {
  options = cli.read<Options>("ranges") catch e { return cli.report(e) }
  input = io.reader_or_stdin(options.file.path()).read_all() catch e {
    return io.report(2, "ranges: {e}")
  }

  text = input.utf8() else return io.report(1, "ranges: the script isn't UTF-8")
  given = script.parse(text, options.summary) catch e {
    return io.report(1, "ranges: {system.unquoted_line(e.message)}")
  }

  var run = Cluster(given, options.seed)
  run.run() catch cluster.OutOfTime(_) {
    return io.report(1, "ranges: the run would last more than {cluster.max_time} ms")
  }

  lines = if options.summary { report.summary(run) } else { report.lines(run, options.trace) }
  for line in lines { Console.print(printf.replace_control_chars(line)) }
  0
}
