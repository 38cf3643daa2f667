// Runs the real main on a simulated machine.
import time { Date }
import server/scenarios { CommandResult, run_command, write_file }
import ./main
import ./samples { dividend_header, event_header, item_header, january, trade_header }

// The rows of each file. One that has none isn't passed to the command.
pub data Files {
  date: Date = january(15),
  fund: Str,
  custodian: Str,
  trades: Str = "",
  events: Str = "",
  dividends: Str = "",
  items: Str = "",
}

pub fn Files.run(self, options: Str = "") -> CommandResult {
  var result = CommandResult {}
  @on_machine(arguments => { result = run_command("{arguments} {options}") })
  result
}

// Starts a machine that has the files, and gives `scene` the arguments that name them and the date.
pub fn Files.on_machine(self, scene: fn(Str)) {
  scenarios.run(main.main, autostart: false, () => {
    options = [
      file_option("fund", "security,shares,cash", @fund),
      file_option("custodian", "security,shares,cash", @custodian),
      file_option("trades", trade_header, @trades),
      file_option("events", event_header, @events),
      file_option("dividends", dividend_header, @dividends),
      file_option("items", item_header, @items),
    ]
    scene("--date {@date}{options.join("")}")
  })
}

fn file_option(name: Str, header: Str, rows: Str) -> Text {
  if rows.is_empty() { return "" }
  write_file("{name}.csv", "{header}\n{rows}\n")
  " --{name} {name}.csv"
}
