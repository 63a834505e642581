// The command: reads the files, and prints the report.
import cli
import io
import system
import ./block_report
import ./cluster { Cluster }
import ./logs { Logs }
import ./policy { Count, Policy }
import ./replay
import ./report { Report }
import ./sheet { InvalidInput, Sheet }

// Replays a storage cluster's logs, and reports when data came closest to being lost.
data Options {
  layout: cli.File,  // CSV with the columns disk and rack
  placement: cli.File,  // CSV with the columns block and disk, and a row for each copy
  logs: LogFiles,  // CSV with the columns time, event, disk, block, repair and source
  copies: Count?,  // copies that a block should have (default: as at the start, but 2 or more)
  racks: Count = 2,  // racks that a block should be in
  top: Count = 10,  // how many items to show in each list
  block: Text?,  // print this block's timeline in place of the report
  forward_writes: Bool,  // the cluster also sends each write to its block's running repairs
}

Options is cli.Cli {
  layout as "LAYOUT", placement as "PLACEMENT", logs as "LOG", block as "--block NAME"
}

type LogFiles = List<cli.File> where it.size > 0

type UnknownBlock { name: Text }

fn read_sheet(file: cli.File) -> Sheet {
  Sheet { name: file.text(), contents: io.read_text(file.path()) }
}

fn run(options: Options) -> Text {
  var cluster =
    Cluster.read(read_sheet(options.layout), read_sheet(options.placement), options.forward_writes)
  logs = Logs.read(edit cluster, options.logs.map(file => read_sheet(file)))
  history = replay.replay(cluster, logs)
  if options.block is some(name) {
    block = cluster.find_block(name) else fail UnknownBlock { name }
    return block_report.text(cluster, history, block)
  }

  policy = Policy { copies: options.copies, racks: options.racks }
  Report { cluster, logs, history, policy }.text(options.top)
}

fn report_error(exit_code: u8, message: Str) -> u8 {
  io.report(exit_code, "lastcopy: {system.unquoted_line(message)}")
}

fn main() -> u8 {
  options = cli.read<Options>("lastcopy") catch e { return cli.report(e) }
  output = run(options) catch failure {
    return match failure {
      InvalidInput(e) => report_error(1, e.text())
      UnknownBlock(e) => report_error(2, "--block: {e.name} isn't in the placement")
      io.Error(e) => report_error(2, "{e}")
    }
  }

  io.with_stdout(add => add(output)) catch e {
    return report_error(3, "the output is incomplete: {e.text()}")
  }

  0
}
