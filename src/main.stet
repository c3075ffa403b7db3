// A Z39.50 server for searching a museum's object records.
must only panic explicitly

import cli
import net
import tasks
import server/listener
import ./catalogue { Catalogue }
import ./inventory
import ./talk

// Only the inventory reads the file, so nothing else can see a confidential location.
claim never uses files except [inventory.load]

data Options is cli.Cli {
  listen: net.Address,  // where clients connect
  catalogue: cli.File,  // the file of object records, with a JSON object on each line
}

// The exit code is 2 for a bad option, and 1 for any other failure.
fn main() {
  Options { listen: address, catalogue: file } = cli.read<Options>("catalogue-server")
  var loaded = inventory.load(file.path())
  report_missing_spans(loaded.lines_without_span())
  collection = Catalogue.new(take loaded.objects)
  Log.line("loaded {collection.records.size} records")
  has_listened = listener.serve(
    address.host,
    address.port,
    talk.options(collection),
    port => Console.line("listening on {address.line_with_port(port)}"),
    connection => talk.handle_connection(edit connection, collection),
    talk.send_goodbye,
  )
  if not has_listened { tasks.quit(1) }
}

fn report_missing_spans(lines: [Int]) {
  if lines.is_empty() { return }
  var message: LogLine = if lines.size == 1 {
    "1 object has a date but no span, on line"
  } else {
    "{lines.size} objects have a date but no span, on lines"
  }

  for at, line in lines.first_items(20) {
    message.add(if at == 0 { " {line}" } else { ", {line}" })
  }

  if lines.size > 20 { message.add(" and others") }
  Log.line(message)
}
