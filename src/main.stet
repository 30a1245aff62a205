// rallies [--team CODE] [--min N] FILE...
//
// Reads a scout's files, and shows their rallies on the terminal until the coach quits.
import cli
import io
import screen_io { ScreenIo }
import terminal
import extra/term_ui as ui
import ./app { App }
import ./explorer { Query }
import ./play
import ./rally_line
import ./ranking { Minimum }
import ./shorthand
import ./tournament { Tournament }
import ./unseen
import ./view

type Files = List<cli.File> where it.size > 0

// Explores a sepak takraw tournament's rallies, one touch at a time.
data Options {
  files: Files,  // the scout's shorthand
  team: Text?,  // whose side to take, if not that of the first match's first team
  minimum: Minimum = explorer.usual_minimum,  // rank only the choices seen in N rallies or more
}

Options is cli.Cli { files as "FILE", team as "--team CODE", minimum as "--min N" }

// How long the program has to finish after a signal such as SIGTERM.
const time_to_stop = 5s

// The lines to print before exiting.
type Failure { message: Text }

// One wrong line stops the program, since leaving it out would quietly change the counts.
fn load(files: Files) -> Tournament {
  // Each file goes to the reader once and in order, whole and under its own name.
  claim if succeeds { shorthand.Reader.add_file.calls.size == files.size }

  claim before shorthand.Reader.add_file(_, name, contents) {
    last io.read(path) returned bytes
      and bytes == contents.bytes
      and files.get(shorthand.Reader.add_file.calls.size) is some(file)
      and name == file.text()
      and path == file.path()
  }

  // Nothing is added to what the reader loaded, and nothing is taken away.
  claim if succeeds {
    any shorthand.Reader.add_file(reader, _, _) returned _ { identical(reader.tournament, result) }
  }

  claim if succeeds {
    every shorthand.Reader.add_file(reader, _, _) returned _ {
      reader.problems.is_empty() and reader.tournament.rallies.is_prefix_of(result.rallies)
    }
  }

  claim if succeeds { shorthand.names_differ(result.team_names) }
  claim if succeeds {
    every rally in result.rallies { rally_line.any_missed_serve_loses(rally) }
  }

  var reader = shorthand.Reader.new()
  for at, file in files {
    invariant shorthand.Reader.add_file.calls.size == at
    invariant every shorthand.Reader.add_file(earlier, _, _) returned _ {
      earlier.problems.size <= reader.problems.size
        and earlier.tournament.rallies.is_prefix_of(reader.tournament.rallies)
    }

    bytes = io.read(file.path()) catch e { fail Failure { message: "rallies: {e}" } }
    contents = bytes.utf8() else fail not_utf8(file.text(), bytes)
    reader.add_file(file.text(), contents)
  }

  if not reader.problems.is_empty() {
    fail Failure { message: reader.problems.map(problem => problem.describe()).join("\n") }
  }

  reader.tournament
}

// Only the first such line is named, since in another encoding any number of them could be.
fn not_utf8(file: Str, bytes: [u8]) -> Failure {
  at = bytes.split('\n').list().find_where(line => line.utf8() is none)
    else panic("a file is UTF-8 if all of its lines are")

  Failure { message: "{file}:{at + 1}: this line isn't UTF-8 text. Save the file as UTF-8" }
}

fn starting_team(loaded: Tournament, asked: Text?) -> Text {
  claim if succeeds and asked is some(word) { result == word.upper_ascii() }

  first = loaded.rallies.first() else fail Failure { message: "rallies: the files have no rallies" }
  word = asked else return first.occasion.fixture.first
  code = word.upper_ascii()
  if not loaded.team_names.has(code) {
    teams = loaded.team_names.keys().join(", ")
    fail Failure { message: "rallies: there's no team {code}. The teams are {teams}" }
  }

  code
}

// There's no work to lose, so the state isn't copied at each key to guard against a panic.
fn run_on_screen(edit app: App) -> ui.Ending {
  (ending, received) = terminal.full_screen(time_to_stop, screen => with ScreenIo = screen.io() {
    ui.run_without_undo((edit provider) => with ui.View = edit provider { view.show(edit app) })
  }) catch e {
    fail Failure { message: "rallies: can't use the terminal: {e}" }
  }

  // If a signal stopped the program, it exits by that signal once main has returned.
  if received is some(signal) { Signals.exit_with_signal(signal) }
  ending
}

fn explore(options: Options) -> ui.Ending {
  claim before run_on_screen(app) {
    last load returned loaded and identical(app.tournament, loaded)
  }

  // It opens on what the command line asked for, with nothing filtered out.
  claim before load(files) { identical(files, options.files) }
  claim before run_on_screen(app) {
    last starting_team(_, options.team) returned team
      and app.explorer.team == team
      and app.explorer.query == Query { minimum: options.minimum }
      and identical(app.explorer.plays, play.plays_of(app.tournament.rallies, team))
  }

  loaded = load(options.files)
  team = starting_team(loaded, options.team)
  var app = App.new(loaded, team, Query { minimum: options.minimum })
  run_on_screen(edit app)
}

fn main() -> u8 {
  // Nothing in a file can act on the terminal, or be in a report without being seen.
  claim before io.print_error(report) {
    every c in report.char_list() { unseen.can_be_printed(c) }
  }

  options = cli.read<Options>("rallies") catch e { return cli.report(e) }
  ending = explore(options) catch failure {
    io.print_error(unseen.spell_out(failure.message))
    return 1
  }

  match ending {
    :quit => 0
    :interrupted => 130  // as a shell reports Ctrl-C
  }
}
