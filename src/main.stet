// The command: reads the options, makes a plan and prints it.
import cli
import io
import ./large_run
import ./options { Options }
import ./plan { Draft, Plan }
import ./report
import ./search { Search }
import ./search_report

fn main() -> u8 {
  given = cli.read<Options>("lastcats") catch e { return cli.report(e) }
  request = given.request() catch e { return cli.report(e) }
  wanted_search = given.choices()
  if large_run.needs_warning(request, is_search: wanted_search is not none) {
    io.print_error(large_run.warning)
  }

  text = if wanted_search is some(choices) {
    search_report.text(Search(request, choices), given.exact)
  } else {
    report.text(request, Plan(Draft(request)), given.exact)
  }

  Console.print(text.trim_end())
  0
}

// Nothing beyond the limits is worked out.
claim before Draft.new(request) {
  request.effort.colony.bold.cats + request.effort.colony.shy.cats <= 200
    and request.max_evenings <= 365
    and (request.evenings else 0) <= 365
}

claim before Search.new(_, choices) {
  (choices.traps.high - choices.traps.low + 1) * (choices.places.high - choices.places.low + 1)
    <= 100
}

// No plan is worked out until a large run has said that it's one, and no other run has.
claim before Draft.new(_) {
  any Options.request(given) returned _ { large_run.is_large(given) == (io.print_error called) }
}

// It says so once, and a command that's refused never does.
claim before io.print_error(_) {
  not io.print_error called and any Options.request(given) returned _ { large_run.is_large(given) }
}
