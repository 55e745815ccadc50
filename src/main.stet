// harmless SCRIPT [--preview NAME | --apply NAME]
//
// Exits with 0 for a clean verdict, 1 for any other, and 2 if the script couldn't be checked.
import cli
import io
import system
import ./findings { Findings }
import ./report
import ./switch { Refusal, Switch }
import ./syntax { Script, Syntax }
import ./walk

// Checks that a Python script's preview can't change files, and that it announces the real changes.
// The script is read, and never run.
data Options {
  script: cli.File,
  preview: cli.AnyText?,  // the script's option or constant that turns its preview on
  apply: cli.AnyText?,    // the one that turns it off, if it previews by default
} where preview is none or apply is none, "give --preview or --apply, but not both"

Options is cli.Cli {
  script as "SCRIPT", preview as "--preview NAME", apply as "--apply NAME"
}

type Failure { message: Text }

fn read_script(file: cli.File) -> Script {
  source = io.read(file.path()) catch e { fail Failure { message: e.unquoted() } }
  Syntax.parse(source) catch e {
    place = if e.line is some(line) { "{file}:{line}" } else { "{file}" }
    fail Failure { message: "{place}: this can't be read as Python 3: {e.message}" }
  }
}

fn find_switch(script: Script, options: Options) -> Switch {
  name = options.preview else options.apply else {
    return switch.guess(script) else fail Failure {
      message: "{options.script}: no preview option was found, so name it with --preview or --apply",
    }
  }

  switch.named(script, name.text(), is_inverted: options.apply is not none) else fail Failure {
    message: "{options.script}: it has no option or True/False constant named {name.text()}",
  }
}

fn explain(refusal: Refusal, name: Str) -> Text {
  problem = match refusal {
    :set_twice(lines) => {
      numbers = lines.map(line => "{line}").join(" and ")
      "{name} is set to True or False on lines {numbers}, so keep just one of those, or name another"
    }
    :beside_option => "it has both {name} and -n, so name its"
    :reassigned => "{name} is assigned more than once, so name the"
  }

  "{problem} switch with --preview or --apply"
}

// Returns whether the script is clean.
fn check(options: Options) -> Bool {
  claim if succeeds and result { findings.worst returned (_, :clean) }

  // **A switch that's refused gets no verdict.**
  claim before io.write_stdout(_) { Switch.refusal returned none }
  claim if succeeds { Switch.refusal returned none }

  script = read_script(options.script)
  chosen = find_switch(script, options)
  is_named = options.preview is not none or options.apply is not none
  if chosen.refusal(script, is_named) is some(refusal) {
    fail Failure { message: "{options.script}: {explain(refusal, chosen.name)}" }
  }

  all = walk.examine_each_name(script, chosen) catch _ {
    fail Failure { message: "{options.script}: it has too many chains of calls to follow them all" }
  }

  (at, verdict) = findings.worst(all.map(each => each.findings))
  text = report.render("{options.script}", script.lines, all[at].switch, all[at].findings, verdict)
  io.write_stdout(text) catch e {
    fail Failure { message: "the report is incomplete: {e.text()}" }
  }

  verdict is :clean
}

fn main() -> u8 {
  // Asking for help exits with 0 too.
  claim if result == 0 { check returned true or cli.report called }

  options = cli.read<Options>("harmless") catch e { return cli.report(e) }
  is_clean = check(options) catch failure {
    return io.report(2, "harmless: {system.unquoted_line(failure.message)}")
  }

  if is_clean { 0 } else { 1 }
}
