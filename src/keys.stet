// The outline's keys, and the two lines that list them.
import extra/term_ui as ui
import extra/tui { Run, Style }
import ./app { App }
import ./outline { Row }

table Command | key: Char | help: Str {
  move        | 'm'       | "move"
  shift_up    | '+'       | "up"
  shift_down  | '-'       | "down"
  take_out    | 'w'       | "take out"
  fill        | 'f'       | "fill"
  sheet       | 'p'       | "print"
  mark_fired  | 'd'       | "mark fired"
  reopen      | 'd'       | "reopen"
  put_off     | '>'       | "put off"
  change      | 'e'       | "edit"
  delete      | 'x'       | "delete"
  new_piece   | 'a'       | "add piece"
  new_bisque  | 'b'       | "bisque"
  new_glaze   | 'g'       | "glaze"
  plan_all    | 'n'       | "plan all"
  students    | 's'       | "students"
  kiln        | 'k'       | "kiln"
  undo        | 'u'       | "undo"
  quit        | 'q'       | "quit"
}

const general: List<Command> = [
  :new_piece,
  :new_bisque,
  :new_glaze,
  :plan_all,
  :students,
  :kiln,
  :undo,
  :quit,
]

table commands_for(row: Row, is_fired: Bool) -> List<Command> {
  :firing(_)       | false => [:fill, :sheet, :mark_fired, :put_off, :change, :delete]
  :firing(_)       | true  => [:reopen]
  :shelf(_, _)     | false => [:shift_up, :shift_down, :fill, :sheet]
  :shelf(_, _)     | true  => []
  :loaded(_, _, _) | false => [:move, :shift_up, :shift_down, :take_out, :change, :delete, :fill, :sheet]
  :loaded(_, _, _) | true  => [:change, :delete]
  :waiting(_, _)   | _     => [:move, :change, :delete]
  :queue(_)        | _     => []
}

pub fn handle(edit app: App) {
  if ui.is_pressed(:left) { app.fold() }
  if ui.is_pressed(:right) { app.unfold() }
  is_fired = app.row().firing_id() is some(id) and app.plan.records.firings[id].is_fired
  for commands in [commands_for(app.row(), is_fired), general] {
    help_line(commands, is_active: app.dialog is none)
    for command in commands {
      if ui.is_pressed(:char(command.key)) { run(edit app, command) }
    }
  }
}

// A command is only offered on the rows that it applies to.
fn run(edit app: App, command: Command) {
  row = app.row()
  match command {
    :move => app.choose_place()
    :shift_up => app.shift(is_up: true)
    :shift_down => app.shift(is_up: false)
    :take_out => if row is :loaded(id, firing, _) { app.take_out(id, firing) }
    :fill => if row.firing_id() is some(firing) { app.fill(firing) }
    :sheet => if row.firing_id() is some(firing) { app.preview_sheet(firing) }
    :mark_fired | :reopen => if row is :firing(firing) { app.toggle_fired(firing) }
    :put_off => if row is :firing(firing) { app.put_off(firing) }
    :change => app.edit_selected()
    :delete => app.open(:delete(row))
    :new_piece => app.new_piece()
    :new_bisque => app.new_firing(:bisque)
    :new_glaze => app.new_firing(:glaze)
    :plan_all => app.choose_period()
    :students => app.find_students("")
    :kiln => app.edit_kiln()
    :undo => app.undo()
    :quit => ui.quit()
  }
}

fn help_line(commands: [Command], is_active: Bool) {
  var runs: List<Run> = [Run { text: " " }]
  for command in commands {
    runs.push(Run { text: "{command.key}", style: Style { bold: is_active, dim: not is_active } })
    runs.push(Run { text: " {command.help}  ", style: Style { dim: true } })
  }

  ui.styled_text(runs)
}
