// The command line. This is the only module that reads or writes anything.
import cli
import io
import system
import ./formula { Positive }
import ./guests
import ./numbers
import ./picture
import ./report
import ./script { Script }

// Plays a script of arrivals at an endless hotel that's always full.
//
// A script lists arrivals, such as "5 guests", "an endless bus", "3 buses" or "endlessly many
// buses", a line each or with commas between them. Give - as the script to read standard input.
// A line may end with a name for its last arrival, as in "five guests as the Smiths".
// A script may also choose guests, as in "follow guest 1 as Ada", "trace room 100" or
// "trace room 7 after arrival 2 as Emmy". A name can't have an arrival, a choice or a stage in it.
//
// To teach one arrival at a time, where stage K is the hotel after K arrivals and 0 is the start:
//     hotel draw SCRIPT --steps
//     hotel draw SCRIPT --after K
//     hotel rooms SCRIPT [--from ROOM] [--count N] [--after K]
//     hotel trace SCRIPT ROOM --after K
//
// The commands are:
type Command =
  // make an SVG of the corridor: animated, still or stepping
  | draw(script: cli.FileOrDash, Drawing)
  | explain(script: cli.FileOrDash)  // print each arrival's rule, forward and backward
  // list the rooms of a guest, such as "arrival 2 seat 7"
  | follow(script: cli.FileOrDash, guest: Words)
  | rooms(script: cli.FileOrDash, Listing)              // list who is in some rooms in a row
  | trace(script: cli.FileOrDash, room: Text, Tracing)  // find out who ends up in a room, and how

data Drawing {
  out: cli.File?,  // where to save it, in place of printing it: a new or empty file, or an SVG
  after: Text?,    // make a still of the hotel after K arrivals, where 0 is the start
  steps: Bool,     // make a picture with Next and Back buttons, which waits for a click
} where not steps or after is none, "--steps can't be used with --after"

// The numbers are Texts, since they're written as in a script, and a bad one exits with 1.
data Listing {
  from: Text = "1",    // the first room to list
  count: Text = "12",  // how many rooms to list, up to 1,000
  after: Text?,        // look at the hotel after K arrivals, where 0 is the start
}

data Tracing {
  after: Text?,  // look at the hotel after K arrivals, where 0 is the start
}

type Words = List<Text> where it.size > 0
type RoomCount = Int where 1 <= it <= 1000

Command is cli.Cli
Drawing is cli.Cli { out as "-o --out FILE", after as "--after K" }

Listing is cli.Cli {
  from as "--from ROOM", count as "--count N", after as "--after K"
}

Tracing is cli.Cli { after as "--after K" }

// The ways that a run can fail. Each one holds the message for the user.
type Failure = mistake(Text) | wrong_option(Text) | read_failed(Text) | write_failed(Text)

// A file is only written by saving a picture, and only once it has been checked.
claim before io.save_or_print(out, _) {
  if out is some(path) { check_target(target: path) returned _ }
}

claim never uses files except [files.read, io.save_or_print]

fn read_script(file: cli.FileOrDash) -> Script {
  input = io.reader_or_stdin(file.path()).read_all() catch e { fail Failure.read_failed("{e}") }
  text = input.utf8() else fail Failure.mistake("the script isn't UTF-8 text")
  script.read(text) catch e { fail Failure.mistake("line {e.number}: {e.message}") }
}

fn read_number(written: Str) -> Positive {
  numbers.read(written.lower_ascii()) catch e { fail Failure.mistake(e.message) }
}

fn read_count(written: Str) -> RoomCount {
  if read_number(written).to_int() is some(number) and RoomCount.of(number) is some(count) {
    return count
  }

  fail Failure.mistake("--count has to be from 1 to 1,000")
}

// The stage that `--after` names, or else the last one.
fn read_stage(lesson: Script, after: Text?) -> Int {
  written = after else return lesson.history.size
  lesson.read_stage(written.lower_ascii()) catch e { fail Failure.mistake("--after: {e.message}") }
}

fn print(text: Str) {
  io.with_stdout(add => add(text)) catch e { fail Failure.write_failed("{e}") }
}

// These are added to and never replaced, even when they lead to a file.
const standard_streams: List<Text> = [
  "/dev/stdout", "/dev/fd/1", "/proc/self/fd/1", "/dev/stderr", "/dev/fd/2", "/proc/self/fd/2",
]

// Fails if a picture that's saved here would replace the script, or anything but another picture.
fn check_target(script_file: cli.FileOrDash, target: Path) {
  found = io.stat(target) catch e { fail Failure.write_failed("{e}") }

  // Only a file can be overwritten, so one terminal may both give the script and show the picture.
  existing = found else return
  if existing.kind is not :file { return }

  name = target.display()
  source = io.stat(script_file.path() else "/dev/stdin") catch e {
    fail Failure.write_failed("{e}")
  }

  if source is some(own) and own.is_same_file(existing) {
    fail Failure.wrong_option("--out would overwrite the script \"{name}\"")
  }

  if existing.size == 0 or standard_streams.has(name) { return }
  start = io.open(target).read_exact(0, "<svg".size) catch e { fail Failure.read_failed("{e}") }
  if not (start is some(bytes) and bytes == "<svg") {
    fail Failure.wrong_option("--out would overwrite \"{name}\", which doesn't begin with <svg")
  }
}

fn draw(file: cli.FileOrDash, out: Path?, after: Text?, has_steps: Bool) {
  lesson = read_script(file)
  stage = read_stage(lesson, after)
  svg = if has_steps {
    picture.draw_steps(lesson)
  } else if after is none {
    picture.draw(lesson)
  } else {
    picture.draw_still(lesson, stage)
  }

  // Drawing can take seconds, so the file is looked at only now.
  if out is some(target) { check_target(file, target) }
  io.save_or_print(out, add => add(svg)) catch e { fail Failure.write_failed("{e}") }
}

fn list_rooms(file: cli.FileOrDash, options: Listing) {
  (first, count) = (read_number(options.from), read_count(options.count))
  lesson = read_script(file)
  history = lesson.history[..read_stage(lesson, options.after)]
  io.with_stdout(add => report.list_rooms(history, first, count, add)) catch e {
    fail Failure.write_failed("{e}")
  }
}

fn run(command: Command) {
  match command {
    :draw(file, options) => draw(file, options.out?.path(), options.after, options.steps)
    :explain(file) => print(report.explain(read_script(file)))
    :follow(file, words) => {
      history = read_script(file).history
      guest = guests.read(history, words.join(" ")) catch e { fail Failure.mistake(e.message) }
      print(report.follow(history, guest))
    }
    :rooms(file, options) => list_rooms(file, options)
    :trace(file, number, options) => {
      room = read_number(number)
      lesson = read_script(file)
      print(report.trace_back(lesson.history[..read_stage(lesson, options.after)], room))
    }
  }
}

// Prints the message on standard error, with any control characters escaped, and returns the code.
fn report_error(exit_code: u8, message: Str) -> u8 {
  io.report(exit_code, "hotel: {system.unquoted_line(message)}")
}

fn report_failure(failure: Failure) -> u8 {
  match failure {
    :mistake(message) => report_error(1, message)
    :wrong_option(message) | :read_failed(message) => report_error(2, message)
    :write_failed(message) => report_error(3, message)
  }
}

fn main() -> u8 {
  // The help goes through `print`, so that losing it is reported as for any other output.
  command = cli.read<Command>("hotel", prints_help: false) catch e {
    if e.reason is not :help { return cli.report(e) }
    help = e.help.map(line => "{line.unquoted()}\n").join("")
    print(help) catch failure { return report_failure(failure) }
    return 0
  }

  run(command) catch failure { return report_failure(failure) }
  0
}
