// holding [--day N]
//
// Plays Holding Above the Storm on the terminal until the player quits.
import cli
import io
import screen_io { ScreenIo }
import terminal
import extra/term_ui as ui
import ./app { App }
import ./view

// Runs the arrivals of a stormbound airport.
data Options {
  day: u32?,  // play day N, which always has the same flights and weather
}

Options is cli.Cli { day as "-d --day N" }

// A day that's picked at random has a number that's short enough to remember.
const random_days = 9999

// How long the program has to finish after a signal such as SIGTERM.
const time_to_stop = 5s

// Takes over the terminal, runs the view until it ends, and then puts the terminal back.
fn run_on_screen(edit app: App) -> ui.Ending {
  (ending, received) = terminal.full_screen(time_to_stop, screen => with ScreenIo = screen.io() {
    ui.run(
      edit app,
      ui.Options { uses_mouse: false },
      (edit draft, edit provider) => with ui.View = edit provider { view.show(edit draft) },
    )
  })

  // If a signal stopped the program, it exits by that signal once main has returned.
  if received is some(signal) { Signals.exit_with_signal(signal) }
  ending
}

fn main() -> u8 {
  options = cli.read<Options>("holding") catch e { return cli.report(e) }
  var app = App.new(options.day else u32(1 + Random.below(random_days)))
  app.briefing_page = :airport
  ending = run_on_screen(edit app) catch e {
    return io.report(1, "holding: can't use the terminal: {e}")
  }

  match ending {
    :quit => 0
    :interrupted => 130  // as a shell reports Ctrl-C
  }
}
