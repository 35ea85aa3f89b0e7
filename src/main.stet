// unbroken --main URL --backup URL --out FOLDER [--from TIME] [--until TIME] [--keep-breaks]
//   [--patience TIME]
import cli
import client
import io
import settings
import sockets
import system
import time
import web { Http }
import ./folder
import ./recorder { Recorder }
import ./reports
import ./server { Server }
import ./spans { Millis }
import ./window { Window, is_ordered }

// Nothing is removed or renamed, and each file is written whole or not at all.
claim never uses files except [files.read, io.make_folders, io.lock, io.save]

// Records a live HLS broadcast from two servers, and accounts for every lost moment.
data Options {
  main: cli.Setting,         // the main server's list of segments
  backup: cli.Setting,       // the backup server's list of segments
  out: cli.File,             // where to keep the recording, or to carry on with one
  from: Text?,               // record from this time, such as 2026-05-01T20:00:00-04:00
  until: Text?,              // record up to this time, and then stop
  keep_breaks: Bool,         // record the commercials too
  patience: Patience = 10m,  // stop once neither server has had anything new for this long
}

Options is cli.Cli {
  main as "--main URL",
  backup as "--backup URL",
  out as "--out FOLDER",
  from as "--from TIME",
  until as "--until TIME"
}

type Patience = Duration where it > 0s, "must be more than 0s"

const exit_unbroken = 0
const exit_incomplete = 1
const exit_cannot_start = 2
const exit_cannot_save = 3

data Failure { exit_code: u8, message: Text }

fn cannot_start(message: Str) -> Failure { Failure { exit_code: exit_cannot_start, message } }

fn server_at(option: Str, address: Url?) -> Server {
  refusal = cannot_start("{option} isn't an http or https URL")
  server.at(address else fail refusal) catch _ { fail refusal }
}

fn time_of(option: Str, given: Str?) -> Millis? {
  refusal = cannot_start("{option} isn't a time with a zone, such as 2026-05-01T20:00:00-04:00")
  moment = time.parse(try given) else fail refusal
  rounded = spans.nearest_ms(moment.micros()) else fail refusal
  rounded
}

fn window_of(options: Options) -> Window {
  from = time_of("--from", options.from)
  until = time_of("--until", options.until)
  if not is_ordered(from, until) { fail cannot_start("--until isn't later than --from") }
  Window { from, until, keeps_breaks: options.keep_breaks }
}

fn record(options: Options) -> u8 {
  window = window_of(options)
  main_server = server_at("--main", settings.parse_url(options.main.setting()))
  backup_server = server_at("--backup", settings.parse_url(options.backup.setting()))
  out = folder.open(options.out.path()) catch e { fail cannot_start("{e}") }
  earlier = out.load_catalog() catch e { fail cannot_start("{e}") }

  recorder = Recorder {
    main: main_server,
    backup: backup_server,
    folder: out,
    window,
    patience: options.patience,
    started: Clock.monotonic(),
  }

  (catalog, status) = recorder.run(earlier)
  saved = as_cleanup(() => recorder.folder.save_progress(catalog, window, status)) catch e {
    fail Failure { exit_code: exit_cannot_save, message: "can't save the reports: {e}" }
  }

  timeline = saved
    else fail Failure { exit_code: exit_incomplete, message: "neither server listed a segment" }
  Console.print(reports.summary(timeline, status).trim_end())
  if status is :ended and timeline.totals().gap_ms == 0 { exit_unbroken } else { exit_incomplete }
}

fn run(options: Options) -> u8 {
  // The recorder says when a server's trouble starts and ends, so the pool needn't log each call.
  with Http = client.new_pool(quiet: true) {
    record(options) catch failure {
      io.report(failure.exit_code, "unbroken: {system.unquoted_line(failure.message)}")
    }
  }
}

fn main() -> u8 {
  options = cli.read<Options>("unbroken") catch e { return cli.report(e) }
  (exit_code, received) = sockets.until_signal([:int, :term, :hup], 10s, () => run(options))
  if received is some(signal) { Signals.exit_with_signal(signal) }
  exit_code
}
