import cli
import io
import printf
import ./book { Book }
import ./checking
import ./compare
import ./folder { BadFile }
import ./layout { Wording }
import ./music { Voice }
import ./sheet { Sheet }

// Reads a choir's hymns in do-re-mi notation. Each hymn is a folder.
type Command =
  | sheet(hymn: cli.File, SheetOptions)  // print a rehearsal sheet for each verse
  | book(hymn: cli.File, BookOptions)  // print the notes once, with every verse beneath
  | check(hymns: Hymns)  // name the bars whose beats or words don't fit
  | compare(hymns: Hymns)  // compare each voice's notes with the older Python reader's

data SheetOptions {
  verse: Positive?,                 // print only this verse
  width: Positive = default_width,  // the width of the page, in characters
  no_punctuation: Bool,             // print the words without their punctuation
}

data BookOptions {
  width: Positive = default_width,  // the width of the page, in characters
  no_punctuation: Bool,             // print the words without their punctuation
}

const default_width = 80

Command is cli.Cli

type Positive = Int where it >= 1
type Hymns = List<cli.File> where it.size > 0

// A run over several hymns exits with the highest code.
table Outcome  | exit_code: u8 {
  clean        | 0
  has_findings | 1
  unreadable   | 2
}

fn misfits(path: Path) -> List<Text> {
  checking.misfits(folder.read_hymn(path)).map(misfit => misfit.message())
}

fn disagreements(hymn: Path) -> List<Text> {
  var lines = List<Text>()
  for voice in Voice.all {
    notation = folder.read_notation(hymn, voice)
    found = compare.disagreements(notation) catch e { fail BadFile.of_voice(voice, e.message()) }
    lines.append(found.map(line => "{voice.name}: {line}"))
  }

  lines
}

// A message may quote a damaged file, so it's made safe for a terminal.
fn about(hymn: cli.File, message: Str) -> Text {
  printf.replace_control_chars("{hymn.text()}: {message}")
}

fn refuse(hymn: cli.File, reason: Str) -> Outcome {
  io.print_error(about(hymn, reason))
  :unreadable
}

// Prints what `find` says of each hymn, and goes on past one that can't be read.
fn report_each(hymns: [cli.File], if_clean: Str, find: fn(Path) -> List<Text> fails BadFile) -> u8 {
  var exit_code = Outcome.clean.exit_code
  for hymn in hymns {
    outcome = report(hymn, find(hymn.path()), if_clean) catch failure {
      refuse(hymn, failure.message)
    }

    exit_code = max(exit_code, outcome.exit_code)
  }

  exit_code
}

fn report(hymn: cli.File, findings: [Text], if_clean: Str) -> Outcome {
  for finding in findings { Console.print(about(hymn, finding)) }
  if not findings.is_empty() { return :has_findings }
  Console.print(about(hymn, if_clean))
  :clean
}

fn wording(no_punctuation: Bool) -> Wording {
  if no_punctuation { :bare } else { :as_typed }
}

fn print_sheets(name: cli.File, options: SheetOptions) -> Outcome {
  hymn = folder.read_hymn(name.path()) catch failure { return refuse(name, failure.message) }
  if options.verse is some(number) and number > hymn.verses.size {
    return refuse(name, "there's no verse {number}")
  }

  var outcome = Outcome.clean
  for at, verse in hymn.verses.filter(
    each => options.verse is none or options.verse == each.number
  ) {
    sheet = Sheet(hymn, verse, options.width, wording(options.no_punctuation))
    if at > 0 { Console.print("\n") }
    Console.print(sheet.text)
    if not sheet.misfits.is_empty() { outcome = :has_findings }
  }

  outcome
}

fn print_book(name: cli.File, options: BookOptions) -> Outcome {
  hymn = folder.read_hymn(name.path()) catch failure { return refuse(name, failure.message) }
  page = Book(hymn, options.width, wording(options.no_punctuation))
  Console.print(page.text)
  if page.misfits.is_empty() { :clean } else { :has_findings }
}

fn main() -> u8 {
  command = cli.read<Command>("hymns") catch e { return cli.report(e) }
  match command {
    :sheet(hymn, options) => print_sheets(hymn, options).exit_code
    :book(hymn, options) => print_book(hymn, options).exit_code
    :check(hymns) => report_each(hymns, "everything fits", misfits)
    :compare(hymns) => report_each(hymns, "both readers find the same notes", disagreements)
  }
}
