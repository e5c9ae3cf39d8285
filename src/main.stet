// grouper FILE
//
// Opens a file of records, and lets the analyst group their categories until the table can be
// published.
import cli
import io
import screen_io { ScreenIo }
import tasks
import terminal
import extra/term_ui as ui
import ./app { App }
import ./draft { PerAxis }
import ./published { Threshold }
import ./search { Search }
import ./view
import ./workspace { Paths, Workspace }

// Files are only ever replaced whole, and only by the code that checks what it's replacing.
claim never uses files except [files.read, Workspace.save_changes, Workspace.write_export]

// Groups the categories of a table, and hides its small counts. FILE is CSV, with a header and then
// one row for each record.
data Options {
  file: cli.File,
  rows: Text = "neighborhood",  // the column of FILE that gives the table's rows
  columns: Text = "type",       // the column of FILE that gives the table's columns
  threshold: Threshold?,        // hide counts below N (default: the saved one, or 5)
  groups: cli.File?,            // where the groups are kept (default: groups.json)
  out: cli.File?,               // where the table is exported (default: published.csv)
  shares: Bool,                 // also export each count as a percentage of its row's total
}

Options is cli.Cli {
  file as "FILE"
  rows as "--rows NAME"
  columns as "--columns NAME"
}

// How long the program has to finish after a signal such as SIGTERM.
const time_to_stop = 5s

type Failure { message: LogLine }

type State { app: App, files: Workspace }

fn load(options: Options) -> State {
  // A threshold that's asked for wins over the saved one.
  claim if succeeds and options.threshold is some(asked) {
    result.app.sheet.plan.threshold == asked
  }

  paths = Paths {
    records: options.file.path(),
    groups: options.groups?.path() else "groups.json",
    export: options.out?.path() else "published.csv",
  }

  fields = PerAxis { rows: options.rows, columns: options.columns }
  records = workspace.read_records(paths.records, fields) catch e {
    fail Failure { message: "can't read the records: {e}" }
  }

  files = Workspace.open(paths, fields, exports_shares: options.shares) catch e {
    fail Failure { message: "can't read the groups in {paths.groups.display()}: {e}" }
  }

  var plan = files.saved_plan()
  if options.threshold is some(threshold) { plan.threshold = threshold }
  State { app: App.new(records, plan), files }
}

fn take_keys(edit state: State) -> ui.Ending {
  ui.run(
    edit state,
    ui.Options { uses_alt: false },
    (edit next, edit provider) => with ui.View = edit provider {
      view.show(edit next.app, edit next.files)
    },
  )
}

fn run(options: Options) -> ui.Ending {
  var state = load(options)
  (ending, received) = terminal.full_screen(time_to_stop, screen => {
    with ScreenIo = screen.io(), Search = search.Latest.new() {
      tasks.cancel_when(() => take_keys(edit state), () => search.serve())
    }
  }) catch e {
    fail Failure { message: "can't use the terminal: {e}" }
  }

  // If a signal stopped the program, it exits by that signal once main has returned.
  if received is some(signal) { Signals.exit_with_signal(signal) }

  plan = state.app.sheet.plan
  state.files.save_changes(plan) catch e {
    Console.print(state.files.groups_json(plan))
    fail Failure { message: "can't save the groups, so they're printed above: {e}" }
  }

  ending
}

fn main() -> u8 {
  options = cli.read<Options>("grouper") catch e { return cli.report(e) }
  ending = run(options) catch failure { return io.report(1, "grouper: {failure.message}") }
  match ending {
    :quit => 0
    :interrupted => 130  // as a shell reports Ctrl-C
  }
}
