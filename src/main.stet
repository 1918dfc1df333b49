// kiln [FOLDER] [--sheet N | --students]
//
// Plans kiln firings on the terminal. The plan is saved in FOLDER after every change.
import cli
import io
import screen_io { ScreenIo }
import system
import terminal
import time { Date }
import zone { Zone }
import extra/term_ui as ui
import ./app { App, Notice }
import ./changes
import ./kiln { Kiln }
import ./plan { Plan }
import ./records { FiringId }
import ./sheets
import ./storage { PlanFile }
import ./students
import ./view

// A plan is read from the disk or comes from a change, which has to prove that it loses nothing.
claim never uses Plan.of except [PlanFile.load, changes.changed]
claim never uses Plan.empty except [saved_or_new_plan]

// A file is only ever replaced whole, so a crash leaves the old one or the new one.
claim never uses files except [files.read, io.save, io.make_folders, io.lock]

// Plans which pots go on which shelf of which firing.
data Options {
  folder: cli.File?,  // where the plan is kept (default: kiln-plan)
  sheet: FiringId?,   // print the loading sheet of firing N, and exit
  students: Bool,     // print which firings have each student's work, and exit
} where sheet is none or not students, "give --sheet or --students, but not both"

Options is cli.Cli { folder as "FOLDER", sheet as "--sheet N" }

// How long the program has to finish after a signal such as SIGTERM.
const time_to_stop = 5s
const retry_interval = 2s

type Failure { message: LogLine }

// `saved_revision` is the revision of the app's plan that's on the disk.
type State { app: App, file: PlanFile, saved_revision: Int }

fn today(local: Zone) -> Date { local.to_local(Clock.now()).date }

fn save_changes(edit state: State) {
  if state.saved_revision == state.app.revision { return }
  state.file.save(state.app.plan)
  (state.saved_revision, state.app.save_error) = (state.app.revision, none)
}

// Work goes on after a failure, under a warning, and the save is tried again until it succeeds.
fn autosave(edit state: State) {
  if state.app.save_error is none or ui.every("retry", retry_interval) {
    save_changes(edit state) catch e { state.app.save_error = "{e}" }
  }
}

fn save_sheet(folder: Path, edit app: App) {
  sheet = app.to_print.take() else return
  app.notice = Notice { text: "Saved {storage.save_sheet(folder, sheet)} to print." } catch e {
    Notice { text: "Can't save the sheet: {e}", is_refusal: true }
  }
}

// Takes over the terminal, runs the view until it ends, and then puts the terminal back.
fn run_on_screen(folder: Path, local: Zone, edit state: State) -> ui.Ending {
  (ending, received) = terminal.full_screen(time_to_stop, screen => with ScreenIo = screen.io() {
    ui.run(edit state, (edit draft, edit provider) => with ui.View = edit provider {
      // The program may be left open overnight.
      _ = ui.every("clock", 1m)
      draft.app.today = today(local)
      view.show(edit draft.app)
      autosave(edit draft)
      save_sheet(folder, edit draft.app)
    })
  })

  // If a signal stopped the program, it exits by that signal once main has returned.
  if received is some(signal) { Signals.exit_with_signal(signal) }
  ending
}

// Two planners on one folder would save over each other's work.
fn lock(folder: Path) -> io.Lock {
  {
    io.make_folders(folder)
    io.lock("{folder}/", 0s)
  } catch e {
    if e.reason is :busy {
      fail Failure { message: "that plan is open in another window" }
    }

    fail Failure { message: "can't use the plan's folder: {e}" }
  }
}

fn saved_or_new_plan(edit file: PlanFile) -> Plan { file.load() else Plan.empty(Kiln.standard()) }

fn run_planner(folder: Path, local: Zone) -> ui.Ending {
  _lock = lock(folder)
  var file = PlanFile(folder)
  app = App.new(saved_or_new_plan(edit file), today(local))
  var state = State { saved_revision: app.revision, app, file }
  ending = run_on_screen(folder, local, edit state) catch e {
    fail Failure { message: "can't use the terminal: {e}" }
  }

  save_changes(edit state) catch e {
    Console.print(storage.encode(state.app.plan).trim_end())
    fail Failure { message: "can't save the plan, so plan.json is printed above: {e}" }
  }

  ending
}

fn existing_plan(folder: Path) -> Plan {
  var file = PlanFile(folder)
  file.load() else fail Failure { message: "that folder has no plan" }
}

fn run(options: Options) -> u8 {
  folder: Path = if options.folder is some(given) { given.path() } else { "kiln-plan" }
  local = zone.local(system.time_zone()) catch e { fail Failure { message: "{e}" } }
  if options.sheet is some(id) {
    sheet = sheets.loading_sheet(existing_plan(folder), id, today(local))
      else fail Failure { message: "there's no planned firing {id}" }
    Console.print(sheet.text.trim_end())
    return 0
  }

  if options.students {
    Console.print(students.sheet(existing_plan(folder), today(local)).text.trim_end())
    return 0
  }

  match run_planner(folder, local) {
    :quit => 0
    :interrupted => 130  // as a shell reports Ctrl-C
  }
}

fn main() -> u8 {
  options = cli.read<Options>("kiln") catch e { return cli.report(e) }
  run(options) catch e {
    match e {
      Failure(failure) => io.report(1, "kiln: {failure.message}")
      storage.Unreadable(unreadable) => io.report(1, "kiln: {unreadable.reason}")
    }
  }
}
