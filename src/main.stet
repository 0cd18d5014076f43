// fragment-search --listen HOST:PORT [--data DIR] [--work-limit STEPS] [--idle-timeout TIME]
//
// Searches a collection of plant compounds for molecular fragments.
import cli
import net
import system
import tasks
import server/listener
import server/saved_state
import ./collection { database }
import ./query { WorkLimit }
import ./talk

data Options is cli.Cli {
  listen: net.Address,  // where clients connect
  data: cli.File?,  // the folder that holds the collection (data by default)
  work_limit: WorkLimit = 1_000_000,  // the steps after which a compound is listed as unchecked
  idle_timeout: Duration = 1h,  // how long a client that isn't waiting for results may be silent
}

fn serve(options: Options) {
  has_listened = listener.serve(
    options.listen.host,
    options.listen.port,
    talk.listener_options(options.idle_timeout),
    port => Console.line("listening on {options.listen.line_with_port(port)}"),
    connection => talk.handle_connection(edit connection, options.work_limit),
    talk.send_goodbye,
  )
  if not has_listened { tasks.quit(1) }
}

fn main() {
  system.private_file_modes()
  options = cli.read<Options>("fragment-search")
  data: Path = options.data?.path() else "data"
  with saved_state.Store = database.open_in(data) { database.upkeep().run(() => serve(options)) }
}
