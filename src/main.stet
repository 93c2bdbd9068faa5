// sediment LOG..., or sediment --demo
//
// Shows a program's surviving memory in layers by birth time.
import cli
import io
import screen_io { ScreenIo }
import system
import terminal
import extra/term_ui as ui
import ./app { App }
import ./demo { Service }
import ./event { Micros }
import ./follower { Follower }
import ./source { Source }
import ./stacks { Stacks }
import ./view

// Follows a log of allocations and releases, and shows the surviving memory in layers by birth
// time. Give the parts of a rotated log oldest first, as in: sediment a.log.2 a.log.1 a.log
data Options {
  logs: List<cli.File>,    // read in this order, and the last is then followed
  demo: Bool,              // watch a made-up service, at 30 times its speed
  startup: Startup = 30s,  // how long the program takes to start
  stacks: Bool,            // read each place as a call stack, such as main;load;strdup
  skip: List<Skip>,        // drop each frame that begins with TEXT
}
  where demo == logs.is_empty(), "give either a LOG or --demo",
    stacks or skip.is_empty(), "--skip needs --stacks"

type Skip = Text where not it.is_empty(), "can't be empty"

type Startup = Duration where 0s <= it and Micros.of(it.micros()) is not none, "is out of range"

Options is cli.Cli {
  logs as "LOG", startup as "--startup TIME", skip as "--skip TEXT"
}

const poll_interval = 100ms

// How long the program has to finish after a signal such as SIGTERM.
const time_to_stop = 5s

// The state holds every live allocation, which is too much to copy for each event as `ui.run`
// does.
fn run_on_screen(edit source: Source, edit app: App) -> ui.Ending {
  (ending, received) = terminal.full_screen(time_to_stop, screen => with ScreenIo = screen.io() {
    ui.run_without_undo((edit provider) => with ui.View = edit provider {
      pause = if app.reading is :behind(_) { 1ms } else { poll_interval }
      if ui.every("read", pause) { source.read_into(edit app) }
      view.show(edit app)
    })
  })

  if received is some(signal) { Signals.exit_with_signal(signal) }
  ending
}

fn open_source(logs: [cli.File], has_stacks: Bool) -> Source {
  if logs.is_empty() { return :demo(Service.new(has_stacks)) }
  :log(Follower.open(logs.map(log => log.path())))
}

fn main() -> u8 {
  options = cli.read<Options>("sediment") catch e { return cli.report(e) }
  var source = open_source(options.logs, options.stacks) catch e {
    return io.report(1, "sediment: {e}")
  }

  skips = options.skip.map(text => system.raw_name_bytes(text))
  stacks = if options.stacks { Stacks { skips } } else { none }
  names: List<Text> = if options.demo { ["the demo"] } else { options.logs.map(log => log.text()) }
  var app = App.new(names, options.startup.micros(), stacks)
  ending = run_on_screen(edit source, edit app) catch e {
    return io.report(1, "sediment: can't use the terminal: {e}")
  }

  match ending {
    :quit => 0
    :interrupted => 130  // as a shell reports Ctrl-C
  }
}
