// These tests run the real main on a fake terminal. Time is simulated, so waiting takes no time.
import sockets { FakeSignals }
import system { FakeDisk, FakeEnv, FakeLog, FakeStdin, FakeStdout }
import unix { FakeTerminal }
import ./fixtures

shared type FakeStderr { out: List<u8> = [] }

FakeStderr is Stderr {
  fn write(edit self, bytes: [u8]) -> Stderr.write {
    @out.extend(bytes)
    :done
  }
}

fn disk_with_cup() -> FakeDisk {
  var disk = FakeDisk.new()
  disk.files["cup.txt"] = copy fixtures.two_matches.bytes
  disk
}

with Env = FakeEnv { vars: Map(), arguments: ["cup.txt"] },
  Fs, Disk = disk_with_cup(),
  Log = FakeLog.new(),
  Signals = FakeSignals.new(),
  Stderr = FakeStderr {},
  Stdin = FakeStdin { input: [], stays_open: true },
  Stdout, Console = FakeStdout.new(),
  Terminal = FakeTerminal.new()

// Runs main and quits it, and returns its exit code.
fn run_with(arguments: List<Text>) -> u8 {
  Env.arguments = arguments
  Stdin.after(1s, "q")
  main()
}

test "it starts with the first team, q quits, and the terminal is put back" {
  expect run_with(["cup.txt"]) == 0 and Terminal.mode is :normal
  expect Stdout.out.contains("Thailand") and Stdout.out.contains("under 10 rallies")
}

test "q quits from a menu too" {
  Stdin.after(1s, each("t", "o", "s", "l", "n") + "q")
  expect main() == 0
}

test "the options choose the team and what's too rare" {
  expect run_with(["--team", "kor", "--min", "3", "cup.txt"]) == 0
  expect Stdout.out.contains("Korea") and Stdout.out.contains("under 3 rallies")
}

test "a team that has no rallies can be chosen" {
  Fs.files["a.txt"] = concat([fixtures.one_ace, "team KOR Korea"])
  expect run_with(["--team", "kor", "a.txt"]) == 0
  expect Stdout.out.contains("Korea against all opponents")
}

test "a minimum of 0, or no file, is refused" {
  arguments: List<Text> = each(["--min", "0", "cup.txt"], [])
  expect run_with(arguments) == 2
}

test "an unknown team is refused" {
  expect run_with(["--team", "JPN", "cup.txt"]) == 1
  expect Stderr.out == "rallies: there's no team JPN. The teams are THA, MAS, KOR\n"
}

test "wrong lines are listed, and nothing is shown" {
  Fs.files["more.txt"] = copy "match MAS KOR\nset 1\nnear MAS\n0-0 MAS1 zz a6 > MAS\nset".bytes
  expect run_with(["cup.txt", "more.txt"]) == 1 and Stdout.out.is_empty()
  expect Stderr.out
    == "more.txt:4: \"zz\" isn't a kind of touch\nmore.txt:5: a set has a number, as in set 1\n"
}

test "a missed serve that wins is reported" {
  (rally, team) = each(("0-0 THA1 sl out > THA", "THA"), ("0-0 MAS1 sd net > MAS", "MAS"))
  Fs.files["a.txt"] = concat([fixtures.opening, rally])
  expect run_with(["a.txt"]) == 1 and Stdout.out.is_empty()
  expect Stderr.out == "a.txt:6: {team} is given the point after its own missed serve\n"
}

test "a missed serve that's played on is reported once, whoever wins" {
  (rallies, line_number) = each(
    ("0-0 THA1 sl a6 > THA\n1-0 THA1 sl net, MAS2 rf a1 > THA", 7),
    ("0-0 THA1 sl net, THA2 rf b2, THA3 ar a5 > MAS", 6),
  )
  Fs.files["a.txt"] = concat([fixtures.opening, rallies])
  expect run_with(["a.txt"]) == 1 and Stdout.out.is_empty()
  expect Stderr.out == "a.txt:{line_number}: play goes on after the missed serve\n"
}

test "a match that two scouts wrote under different codes isn't counted twice" {
  Fs.files["a.txt"] = copy fixtures.one_ace.bytes
  Fs.files["b.txt"] = fixtures.one_ace.replace("MAS", "MYS").into_bytes()
  (first, second, code) = each(("a.txt", "b.txt", "MAS"), ("b.txt", "a.txt", "MYS"))
  expect run_with([first, second]) == 1 and Stdout.out.is_empty()
  expect Stderr.out.starts_with("{second}:2: {code} already has this name.")
}

test "a second code for a name is reported, in the same file or a later one" {
  Fs.files["a.txt"] = copy fixtures.one_ace.bytes
  Fs.files["b.txt"] = []
  (file, line_number) = each(("b.txt", 1), ("a.txt", 7))
  Fs.files.get_or_insert(file, []).extend("team MYS   MALAYSIA")
  expect run_with(["a.txt", "b.txt"]) == 1 and Stdout.out.is_empty()
  expect Stderr.out
    == "{file}:{line_number}: MAS already has this name. "
      + "If it's another team, give it another name\n"
}

test "another code with another name is another team, and both files may declare their opponent" {
  Fs.files["a.txt"] = copy fixtures.one_ace.bytes
  women = fixtures.one_ace.replace("MAS", "MYS").replace("Malaysia", "Malaysia Women")
  Fs.files["b.txt"] = women.into_bytes()
  expect run_with(["a.txt", "b.txt"]) == 0 and Stderr.out.is_empty()
}

// Runs main on a.txt, which is the semi final, and then on b.txt.
fn run_after_semi_final(later: Str) -> u8 {
  Fs.files["a.txt"] = copy fixtures.semi_final.bytes
  Fs.files["b.txt"] = copy later.bytes
  run_with(["a.txt", "b.txt"])
}

test "a name without its space isn't another team" {
  later = fixtures.semi_final.replace("VIE", "VNM").replace("Viet Nam", "Vietnam")
  expect run_after_semi_final(later) == 1
  expect Stderr.out.starts_with("b.txt:2: VIE already has this name.")
}

test "a title without its space isn't another match" {
  expect run_after_semi_final(fixtures.semi_final.replace("Semi final", "Semifinal")) == 1
  expect Stderr.out.starts_with("b.txt:4: this set was already read at a.txt:4.")
}

test "a title with a hyphen for its space is another match" {
  expect run_after_semi_final(fixtures.semi_final.replace("Semi final", "Semi-final")) == 0
}

test "a rally that has run into the comment after a rally or a heading is reported" {
  (contents, line_number) = each(
    (fixtures.opening + "0-0 THA1 sl a6 > THA # ace 1-0 THA1 sl a6 > THA", 6),
    (fixtures.opening.replace("near THA", "near THA # toss 0-0 THA1 sl a6 > THA"), 5),
  )
  Fs.files["a.txt"] = copy contents.bytes
  expect run_with(["a.txt"]) == 1
  expect Stderr.out
    == "a.txt:{line_number}: there's a rally in the comment. Give it a line of its own\n"
}

test "a report spells out what can't be seen, and keeps the letters of any script" {
  lines: List<Text> = [
    "0-0 THA1 \x1b[8m a6 > THA",
    "1-0 THA1\u{a0}sl a6 > THA",
    "2-0 THA1 เสิร์ฟ a6 > THA",
    "\u{feff}team THA Thailand",
  ]
  Fs.files["a.txt"] = concat([each("", "\u{feff}"), fixtures.opening, lines.join("\n")])
  expect run_with(["a.txt"]) == 1
  expect Stderr.out.utf8_lossy().lines() == [
    `a.txt:6: "<U+001B>[8m" isn't a kind of touch`,
    `a.txt:7: "THA1<U+00A0>sl a6" isn't a player, a kind of touch and a zone`,
    `a.txt:8: "เสิร์ฟ" isn't a kind of touch`,
    `a.txt:9: a line begins with team, match, set, near or a score, but found "<U+FEFF>team"`,
  ]
}

test "a report spells out what can't be seen in --team" {
  Fs.files["a.txt"] = copy fixtures.one_ace.bytes
  expect run_with(["--team", "th\u{200b}a", "a.txt"]) == 1
  expect Stderr.out == "rallies: there's no team TH<U+200B>A. The teams are THA, MAS\n"
}

test "a report spells out what can't be seen in a file's name" {
  Fs.files["day\u{a0}1.txt"] = copy "set 1".bytes
  expect run_with(["day\u{a0}1.txt"]) == 1
  expect Stderr.out == "day<U+00A0>1.txt:1: set comes after a match line\n"
}

// Controls, marks of direction, spaces, and others that draw nothing, one of which is a letter.
const unseen_codes: List<Text> = [
  "0000", "0008", "001B", "007F", "009B", "061C", "202E", "00A0", "2009", "3000", "00AD", "034F",
  "200B", "200D", "2800", "3164", "FE0F", "FEFF", "FFF9", "E0041",
]

// Each line gets a report that repeats the text around its "~".
const repeated_lines: List<Text> = [
  "te~am KOR Korea",
  "team KOR Ko~rea\nteam KOR Japan",
  "match THA K~OR",
  "near T~HA",
  "0~-0 THA1 sl a6 > THA",
  "0-0 THA1~sl a6 > THA",
  "0-0 THA~1 sl a6 > THA",
  "0-0 THA1 s~l a6 > THA",
  "0-0 THA1 sl a~6 > THA",
  "0-0 THA1 sl a6 > T~HA",
]

fn reports_on(line: Str) -> Text {
  Fs.files["a.txt"] = concat([fixtures.opening, line])
  Stderr.out = []
  expect run_with(["a.txt"]) == 1
  Stderr.out.utf8_lossy()
}

test "every report that repeats a file's text has each unseen character's code in its place" {
  line = each(repeated_lines)
  plain = reports_on(line)
  expect plain.contains("~")
  for code in unseen_codes {
    unseen = Char.of(u32(code.parse_digits(16) else panic("it's hex"))) else panic("it's a Char")
    expect reports_on(line.replace("~", "{unseen}")) == plain.replace("~", "<U+{code}>")
  }
}

test "set 0 is the one report, and a set 4 loads" {
  refusal = "a.txt:4: sets are numbered from 1\n"
  (number, exit_code, report) = each(("0", 1, refusal), ("00", 1, refusal), ("4", 0, ""))
  Fs.files["a.txt"] = fixtures.one_ace.replace("set 1", "set {number}").into_bytes()
  expect run_with(["a.txt"]) == exit_code and Stderr.out == report
}

test "a file that's missing is reported" {
  expect run_with(["gone.txt"]) == 1 and Stderr.out.contains("no such file")
}

test "a good file doesn't hide a bad one, before it or after it" {
  Fs.files["wrong.txt"] = copy "set 1".bytes
  Fs.files["latin1.txt"] = concat(["team CIV C", [0xf4], "te d'Ivoire"])
  bad = each("wrong.txt", "latin1.txt", "gone.txt")
  arguments: List<Text> = each([bad, "cup.txt"], ["cup.txt", bad])
  expect run_with(arguments) == 1 and Stdout.out.is_empty() and Stderr.out.contains(bad)
}

test "a line that isn't UTF-8 is reported with its number" {
  Fs.files["more.txt"] = concat(["# Day two\nteam CIV C", [0xf4], "te d'Ivoire\n"])
  expect run_with(["cup.txt", "more.txt"]) == 1
  expect Stderr.out == "more.txt:2: this line isn't UTF-8 text. Save the file as UTF-8\n"
}

type NotAscii = u8 where it >= 0x80

test "a stray byte anywhere in a file is reported at its own line" (place: u16, stray: NotAscii) {
  cup = fixtures.two_matches.replace("\n", each("\n", "\r\n"))
  at = place % (cup.size + 1)
  Fs.files["cup.txt"] = concat([cup[..at], [u8(stray)], cup[at..]])
  expect run_with(["cup.txt"]) == 1
  expect Stderr.out.starts_with("cup.txt:{cup[..at].count("\n") + 1}: ")
}

test "a file with no rallies is reported" {
  Fs.files["cup.txt"] = []
  expect run_with(["cup.txt"]) == 1 and Stderr.out == "rallies: the files have no rallies\n"
}

test "Ctrl-C isn't a success" {
  run_as_written()
  Stdin.after(1s, "\x03")
  expect main() == 130
}

test "the terminal is put back after SIGTERM" {
  run_as_written()  // If the signal were lost, the program would rightly keep running.
  Signals.after(1s, :term)
  _ = main()
  expect Terminal.mode is :normal and Signals.exit_signal == :term
}

test "it says so if there's no terminal" {
  Terminal.attached = false
  expect main() == 1 and Stderr.out.contains("can't use the terminal")
}
