// sediment
//
// Shows a program's surviving memory in layers by birth time.
import cli
import io
import screen_io { ScreenIo }
import terminal
import extra/term_ui as ui
import ./view

// Shows a program's surviving memory in layers by birth time.
data Options is cli.Cli {}

// How long the program has to finish after a signal such as SIGTERM.
const time_to_stop = 5s

// The state will hold every live allocation, which is too much to copy for each event as `ui.run`
// does.
fn run_on_screen() -> ui.Ending {
  (ending, received) = terminal.full_screen(time_to_stop, screen => with ScreenIo = screen.io() {
    ui.run_without_undo((edit provider) => with ui.View = edit provider { view.show() })
  })

  if received is some(signal) { Signals.exit_with_signal(signal) }
  ending
}

fn main() -> u8 {
  _ = cli.read<Options>("sediment") catch e { return cli.report(e) }
  ending = run_on_screen() catch e { return io.report(1, "sediment: can't use the terminal: {e}") }

  match ending {
    :quit => 0
    :interrupted => 130  // as a shell reports Ctrl-C
  }
}
