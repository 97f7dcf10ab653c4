// The command line. Only this module reads or writes anything.
import cli
import io
import system
import ./deduction
import ./display
import ./inventory
import ./lines { BadInput, Mistake }
import ./record
import ./story
import ./stream { Stream }

// Splits the record of a card game into what each seat could see.
type Command =
  // write each seat's stream to FOLDER/SEAT.jsonl
  | encode(record: cli.FileOrDash, folder: cli.File)
  | decode(stream: cli.FileOrDash, When)  // print a seat's view of the table
  | log(stream: cli.FileOrDash)           // retell a seat's stream, move by move
  // say where a seat can work out that each face is, given the rulebook's list of cards
  | deduce(stream: cli.FileOrDash, list: cli.FileOrDash, When)
  | table(record: cli.FileOrDash, When)  // print the true table

data When {
  after: Size?,  // after move N, where 0 is the setup (default: the last move)
}

Command is cli.Cli
When is cli.Cli { after as "--after N" }

table Fault   | exit_code: u8 {
  bad_input   | 1
  bad_request | 2
  lost_output | 3
}

data Failure { fault: Fault, message: Text }

// No other command writes a file.
claim never uses files except [files.read, encode]

fn main() -> u8 {
  command = cli.read<Command>("cardsplit") catch e { return cli.report(e) }
  run(command) catch failure {
    return io.report(failure.fault.exit_code, "cardsplit: {system.unquoted_line(failure.message)}")
  }

  0
}

fn run(command: Command) {
  match command {
    :encode(file, folder) => encode(file, folder.path())
    :decode(file, when) => print(from_stream(file, received => seat_view(received, when)))
    :log(file) => print(from_stream(file, story.tell))
    :deduce(file, list, when) => {
      refuse_shared_input(file, list)
      print(from_stream(file, received => seat_deductions(received, list, when)))
    }
    :table(file, when) => print(true_table(load(file, record.parse), when))
  }
}

fn encode(file: cli.FileOrDash, folder: Path) {
  // Nothing is written until the whole record has been read without a mistake. A seat's file then
  // only gets that seat's stream.
  claim never uses files except [files.read, io.make_folders, io.save]
  claim before io.make_folders(_, _) { record.parse returned _ }
  claim before io.save(path, contents, _) {
    last record.parse returned parsed and any seat in parsed.play.seats {
      identical(path, stream_path(folder, seat))
        and contents == stream.split(parsed, seat).text().bytes
    }
  }

  // If it succeeds, it has saved every seat's file.
  claim if succeeds {
    last record.parse returned parsed and every seat in parsed.play.seats {
      any io.save(path, _, _) returned _ { identical(path, stream_path(folder, seat)) }
    }
  }

  input = read_input(file)
  session = parse_input(file, input, record.parse)
  {
    for seat in session.play.seats {
      if is_record(stream_path(folder, seat), file, input) {
        fail Failure { fault: :bad_request, message: "{seat}'s stream would replace the record" }
      }
    }

    io.make_folders(folder)
    for seat in session.play.seats {
      io.save(stream_path(folder, seat), stream.split(session, seat).text())
    }
  } catch io.Error(e) {
    fail Failure { fault: :lost_output, message: "not every stream was written: {e}" }
  }
}

fn stream_path(folder: Path, seat: Str) -> Path { "{folder}/{seat}.jsonl" }

// Whether `path` is where the record came from. Input from a pipe can only be told by its contents.
fn is_record(path: Path, file: cli.FileOrDash, input: [u8]) -> Bool {
  if file.path() is some(source) and io.is_same_file(source, path) { return true }
  found = io.stat(path) else return false
  found.kind is :file and found.size == input.size and io.read(path) == input
}

// Reading a stream replays every message, so `report` can't find a mistake when it replays them.
fn from_stream(file: cli.FileOrDash, report: fn(Stream) -> Text fails Mistake | Failure) -> Text {
  received = load(file, stream.parse)
  report(received) catch Mistake(_) { panic("a stream is checked as it's read") }
}

fn seat_view(received: Stream, when: When) -> Text {
  move = when.after else received.last_move()
  view = received.view_after(move) else fail no_such_move(move, received.last_move())
  display.seat_view(received.header, view, move)
}

fn refuse_shared_input(file: cli.FileOrDash, list: cli.FileOrDash) {
  if file.path() is none and list.path() is none {
    fail Failure { fault: :bad_request, message: "STREAM and LIST can't both be standard input" }
  }
}

fn seat_deductions(received: Stream, list: cli.FileOrDash, when: When) -> Text {
  listed =
    load(list, input => inventory.parse(input, received.header.zones, received.start_counts()))
  move = when.after else received.last_move()
  found = deduction.deduce(received, listed, move) catch BadInput(e) { fail bad_input(list, e) }
  ranges = found else fail no_such_move(move, received.last_move())
  display.deductions(received.header, listed.faces, ranges, move)
}

fn true_table(session: record.Session, when: When) -> Text {
  move = when.after else session.play.last_move()
  table = session.play.table_after(move) else fail no_such_move(move, session.play.last_move())
  display.true_table(session, table, move)
}

fn no_such_move(move: Size, last_move: Size) -> Failure {
  Failure { fault: :bad_request, message: "there's no move {move}, since the last is {last_move}" }
}

fn load<T: Owned>(file: cli.FileOrDash, parse: fn([u8]) -> T fails BadInput) -> T {
  parse_input(file, read_input(file), parse)
}

fn read_input(file: cli.FileOrDash) -> List<u8> {
  io.reader_or_stdin(file.path()).read_all() catch e {
    fail Failure { fault: :bad_request, message: "{e}" }
  }
}

fn parse_input<T: Owned>(
  file: cli.FileOrDash,
  input: [u8],
  parse: fn([u8]) -> T fails BadInput,
) -> T {
  parse(input) catch e { fail bad_input(file, e) }
}

fn bad_input(file: cli.FileOrDash, e: BadInput) -> Failure {
  name = if file.path() is none { "standard input" } else { file.text() }
  place = if e.line is some(line) { "{name}:{line}" } else { "{name}" }
  Failure { fault: :bad_input, message: "{place}: {e.message}" }
}

fn print(text: Str) {
  io.with_stdout(add => add(text)) catch e {
    fail Failure { fault: :lost_output, message: "the output is incomplete: {e}" }
  }
}
