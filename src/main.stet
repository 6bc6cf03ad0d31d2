// The command line, and all of the program's input and output.
import cli
import io
import system
import ./directory { Directory }
import ./listings { Listing }
import ./manifests { Parcel }
import ./pickups { Location, Pickups }
import ./reconcile
import ./report
import ./scans { Scan }
import ./sheet { InvalidRow }
import ./windows { default_window }

// Pairs carriers' manifests with the mailroom's scans, and reports what's missing.
data Options {
  manifests: Files,  // CSV with carrier, cart, arrived, tracking, and maybe tenant, master, boxes
  scans: Files,  // CSV with scanned, barcode, and maybe tenant, location
  tenants: List<cli.File>,  // CSV with tenant, and maybe name, from, until
  pickup: List<Location>,  // a place where parcels are handed over
  window: Window = default_window,  // the longest that a cart waits to be scanned
  all: Bool,  // list the received parcels too
}

Options is cli.Cli {
  manifests as "MANIFEST",
  scans as "-s --scans FILE",
  tenants as "--tenants FILE",
  pickup as "--pickup LOCATION",
  all as "-a --all"
}

type Window = Duration where it > 0s, "must be more than 0"
type Files = List<cli.File> where it.size > 0

data BadInput { message: Text }

fn read_text(file: cli.File) -> Text {
  io.read_text(file.path()) catch e { fail BadInput { message: "{e}" } }
}

fn bad_row(file: cli.File, row: InvalidRow) -> BadInput {
  BadInput { message: "{file.text()}, line {row.line}: {row.problem}" }
}

fn read_directory(files: [cli.File]) -> Directory {
  var parts = List<List<directory.Row>>()
  for file in files {
    text = read_text(file)
    parts.push(directory.parse(text) catch e { fail bad_row(file, e) })
  }

  Directory(parts)
}

fn read_parcels(files: [cli.File], tenants: Directory) -> List<Parcel> {
  var listing = Listing(), stopped_at: BadInput? = none
  add_manifests(edit listing, files) catch e { stopped_at = e }
  if listing.first_refusal(tenants, is_whole: stopped_at is none) is some(refusal) {
    fail bad_row(files[refusal.manifest], refusal.row)
  }

  if stopped_at is some(bad_input) { fail bad_input }

  var parcels = listing.parcels()
  manifests.look_up_tenants(edit parcels, tenants)
  parcels
}

fn add_manifests(edit listing: Listing, files: [cli.File]) {
  for file in files {
    text = read_text(file)
    listing.add_manifest(text) catch e { fail bad_row(file, e) }
  }
}

fn read_scans(files: [cli.File], tenants: Directory) -> List<Scan> {
  var logs = List<List<Scan>>()
  for file in files {
    text = read_text(file)
    logs.push(scans.parse(text) catch e { fail bad_row(file, e) })
  }

  var log = scans.combine(logs)
  scans.look_up_tenants(edit log, tenants)
  log
}

// A local time could be hours away from one with an offset, and nothing says how many.
fn check_times_are_comparable(parcels: [Parcel], log: [Scan]) {
  times = parcels.map(parcel => parcel.cart.arrived) + log.map(scan => scan.time)
  zoned = times.first_where(time => time.has_offset) else return
  local = times.first_where(time => not time.has_offset) else return
  fail BadInput {
    message: "{zoned.written} can't be compared with {local.written}, which has no UTC offset",
  }
}

fn reconcile_files(options: Options) -> reconcile.Reconciliation {
  tenants = read_directory(options.tenants)
  parcels = read_parcels(options.manifests, tenants)
  log = read_scans(options.scans, tenants)
  check_times_are_comparable(parcels, log)
  reconcile.reconcile(parcels, log, options.window, tenants)
}

fn run(options: Options) -> u8 {
  // The exit codes 0 and 1 mean that the whole report was printed, and say whether all is well.
  claim if result <= 1 {
    any reconcile.reconcile returned reconciled {
      io.printed() == report.render(reconciled, options.all, Pickups(options.pickup))
        and (result == 0) == reconciled.needs_no_attention(Pickups(options.pickup))
    }
  }

  reconciled = reconcile_files(options) catch e {
    return io.report(2, "mailroom: {system.unquoted_line(e.message)}")
  }

  places = Pickups(options.pickup)
  text = report.render(reconciled, options.all, places)
  io.with_stdout(add => add(text)) catch e {
    return io.report(3, "mailroom: the report is incomplete: {e}")
  }

  if reconciled.is_clean(places) { 0 } else { 1 }
}

fn main() -> u8 {
  claim every run returned code { result == code }

  options = cli.read<Options>("mailroom") catch e { return cli.report(e) }
  run(options)
}
