// The `diagnoser` command. Each run opens the store, does one thing, and then prints its report.
import cli
import error
import io
import system
import command/description { BadLine }
import command/input { BadInput, Truck, VisibleWord, Word }
import command/report
import engine/audit { Replay }
import engine/engine
import engine/spelling
import network/tables { Part }
import storage/store
import ./name_check { NameCheck }

// Ranks the likely causes of a truck's fault codes, and learns from confirmed repairs.
data Options {
  folder: cli.File?,  // where the shop's data is kept (default: data)
  command: Command,
}

type Command =
  | describe(file: cli.File)     // add the parts in a file of lines like: pump 12 P0087=9 P0191
  | open(codes: Codes, Arrival)  // open a case for a truck's active codes, and rank their causes
  // end a case with the one or two parts at fault, and learn from it
  | confirm(case: Int, part: Word, other: Word?)
  | withdraw(case: Int)  // end a case without learning from it
  | retire(part: Word)  // leave a part out of all later rankings. This can't be undone
  | rename(old: Word, new: VisibleWord)  // change a part's name, and keep all that it has learned
  | cases  // list the cases that are still open
  | tables  // print the count tables
  | history  // list everything that has been recorded
  | explain(case: Int)  // replay the history up to a case, and show why it was ranked as it was
  | audit  // replay the whole history, and check every ranking and count
  | accept_loss  // go on with what's left of a log that has lost events, if there's no better copy

data Arrival {
  truck: Truck,  // the truck's name or number
}

type Codes = List<VisibleWord> where it.size > 0

Arrival is cli.Cli { truck as "--truck NAME" }
Options is cli.Cli { folder as "--data FOLDER", command as "COMMAND" }

const exit_refused: u8 = 1
const exit_bad_input: u8 = 2
const exit_storage_failed: u8 = 3
const exit_output_lost: u8 = 4
const exit_audit_failed: u8 = 5

fn read_description(folder: Path, file: cli.File) -> Map<Text, Part> {
  text = io.read_text(file.path()) catch e { fail BadInput.unreadable("{e}") }
  var check = NameCheck(folder)
  parts = description.parse(text, (a, b) => check.is_one_name(a, b)) catch BadLine(line) {
    fail BadInput.bad_line(file.text(), line)
  }

  if parts.is_empty() { fail BadInput.no_parts(file.text()) }
  parts
}

fn describe(folder: Path, file: cli.File) -> Text {
  parts = read_description(folder, file)
  var open_store = store.open_or_create(folder)
  had = open_store.state.engine.tables.parts.size
  open_store.record(:described(spelling.of_lines(open_store.state.engine, parts)))
  has = open_store.state.engine.tables.parts.size
  report.described(has - had, has)
}

fn open_case(folder: Path, truck: Str, words: [VisibleWord]) -> Text {
  // The ranking that's shown is the one that's on record for that case of this truck, with today's
  // names.
  claim before report.diagnosis(number, shown, shown_names) {
    shown.truck == truck and any store.Store.record(after, _) returned _ {
      after.state.engine.case(number) is some(:open(recorded))
        and identical(shown, recorded)
        and identical(shown_names, after.state.engine.names)
    }
  }

  // It's called out of date just when today's tables don't give its very bits.
  claim if succeeds {
    any store.Store.record(after, _) returned _ {
      any report.diagnosis(_, shown, _) returned _ {
        (report.out_of_date called) == not after.state.engine.is_up_to_date_spec(shown)
      }
    }
  }

  codes = Set.of(words.map(word => input.code(word)).sorted())
  var open_store = store.open(folder)
  open_store.record(:opened(open_store.state.engine.diagnose(truck, codes)))
  (number, visit) =
    open_store.state.engine.find_open(truck, codes) else panic("the case was just opened")
  var text = report.diagnosis(number, visit, open_store.state.engine.names)
  if not open_store.state.engine.is_up_to_date(visit) { text.add(report.out_of_date(number)) }
  text + report.unknown_codes(open_store.state.engine.tables, codes)
}

fn confirm(folder: Path, number: Int, name: Str) -> Text {
  var open_store = store.open(folder)
  part = spelling.find(open_store.state.engine, name)
  open_store.record(:confirmed(number, part))
  report.confirmed(number, open_store.state.engine.names.current(part))
}

fn confirm_pair(folder: Path, number: Int, one: Str, other: Str) -> Text {
  if NameCheck(folder).is_one_name(one, other) { fail BadInput.named_twice(one) }

  var open_store = store.open(folder)
  pair = open_store.state.engine.pair_of(
    spelling.find(open_store.state.engine, one),
    spelling.find(open_store.state.engine, other),
  )
  open_store.record(:confirmed_pair(number, pair))
  report.confirmed_pair(number, open_store.state.engine.names.current_pair(pair))
}

fn withdraw(folder: Path, number: Int) -> Text {
  var open_store = store.open(folder)
  open_store.record(:withdrawn(number))
  report.withdrawn(number)
}

fn retire(folder: Path, name: Str) -> Text {
  var open_store = store.open(folder)
  part = spelling.find(open_store.state.engine, name)
  open_store.record(:retired(part))
  report.retired(open_store.state.engine.names.current(part))
}

fn rename(folder: Path, from: Str, to: Str) -> Text {
  if NameCheck(folder).is_one_name(from, to) { fail BadInput.same_name(from) }

  var open_store = store.open(folder)
  spelled = spelling.of_rename(open_store.state.engine, from, to)
  open_store.record(:renamed(spelled))
  report.renamed(spelled)
}

fn history(folder: Path) -> Text {
  var text = "", last_case = 0, had = Set<Text>()
  store.read(folder).each_entry(folder, entry => {
    if entry.event is :opened(_) { last_case += 1 }
    text.add(report.history_line(entry.at, entry.event, last_case, had))
    if entry.event is :described(parts) { had.extend(parts.keys()) }
    if entry.event is :renamed(renamed) { had.add(renamed.to) }
  })

  text
}

fn explain(folder: Path, number: Int) -> Text {
  state = store.read(folder)
  if state.engine.case(number) is none { fail engine.Refusal.unknown_case(number) }

  var replay = Replay.new(), explanation: Text? = none
  state.each_entry(folder, entry => {
    if explanation is not none { return }
    if entry.event is :opened(visit) and replay.engine.cases.size + 1 == number {
      replay.step(entry.event)
      explanation = report.explanation(number, visit, replay.engine.tables, replay.engine.names)
    } else {
      replay.step_unchecked(entry.event)
    }
  })

  explanation else fail audit.Mismatch.state
}

fn audit_history(folder: Path) -> Text {
  // An audit never passes without comparing its replay with the tables and cases that were read.
  claim if succeeds {
    any store.read(_) returned state {
      any Replay.finish(_, in_use) returned _ { identical(in_use, state.engine) }
    }
  }

  state = store.read(folder)
  var replay = Replay.new()
  state.each_entry(folder, entry => replay.step(entry.event))
  replay.finish(state.engine)
  report.passed_audit(state.engine.cases)
}

fn run(folder: Path, command: Command) -> Text {
  match command {
    :describe(file) => describe(folder, file)
    :open(codes, arrival) => open_case(folder, arrival.truck, codes)
    :confirm(number, part, none) => confirm(folder, number, input.part_name(part))
    :confirm(number, part, some(other)) =>
      confirm_pair(folder, number, input.part_name(part), input.part_name(other))
    :withdraw(number) => withdraw(folder, number)
    :retire(part) => retire(folder, input.part_name(part))
    :rename(from, to) => rename(folder, input.part_name(from), input.part_name(to))
    :cases => report.open_cases(store.read(folder).engine)
    :tables => report.counts(store.read(folder).engine)
    :history => history(folder)
    :explain(number) => explain(folder, number)
    :audit => audit_history(folder)
    :accept_loss => report.accepted_loss(store.accept_loss(folder).engine)
  }
}

fn complain(exit_code: u8, message: Str) -> u8 {
  io.report(exit_code, "diagnoser: {system.unquoted_line(message)}")
}

fn main() -> u8 {
  options = cli.read<Options>("diagnoser") catch e { return cli.report(e) }
  folder: Path = options.folder?.path() else "data"
  output = run(folder, options.command) catch failure {
    return match failure {
      engine.Refusal(reason) => complain(exit_refused, report.refusal(reason))
      store.NoShop(_) => complain(exit_refused, report.no_shop())
      audit.Mismatch(found) => complain(exit_audit_failed, report.mismatch(found))
      BadInput(bad) => complain(exit_bad_input, report.bad_input(bad))
      io.Error(e) => complain(exit_storage_failed, "{e}")
      error.Error(e) => complain(exit_storage_failed, e.operator_message())
    }
  }

  io.write_stdout(output) catch e { return complain(exit_output_lost, report.lost_report("{e}")) }

  0
}
