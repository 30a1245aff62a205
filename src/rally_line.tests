import ./court { Square }

fn read_line(text: Str, near: Slot = :first) -> Rally {
  fixture = Fixture { first: "THA", second: "MAS", title: "Final" }
  parse(Line.new("f", 1, text), Occasion { fixture, set_number: 1, near })
}

fn mistake_in(text: Str, near: Slot = :first) -> Text {
  _ = read_line(text, near) catch mistake { return mistake.message }
  "no mistake"
}

test "a rally has its score, its touches and its winner" {
  rally = read_line("3-12 THA1 sl b5, MAS10 rf out > THA")
  expect rally.score == Score { first: 3, second: 12 } and rally.winner == :first
  expect rally.touches == [
    Touch {
      by: :first,
      shirt: 1,
      kind: :instep_serve,
      mark: :square(Square { column: 2, row: 5 }),
    },
    Touch { by: :second, shirt: 10, kind: :foot_reception, mark: :out },
  ]
}

test "case, spacing and comments don't matter" {
  plain = read_line("0-0 THA1 sl b5, MAS2 rf out > MAS")
  loose = read_line(" 0-0\ttha1  SL B5 ,mas2 Rf Out>mas  # foot fault, > THA")
  expect loose.touches == plain.touches and loose.winner == plain.winner
}

test "each kind has a code of its own" {
  kind = each(Kind.all)
  expect Kind.from_code(kind.code) == kind
}

test "each code means what README.md says, and only a serve can begin a rally" {
  (code, title) = each(
    ("sl", "instep serve"),
    ("si", "inside serve"),
    ("ss", "sole serve"),
    ("sd", "drop serve"),
    ("rf", "foot reception"),
    ("rt", "thigh reception"),
    ("rc", "chest reception"),
    ("rh", "head reception"),
    ("fh", "high set"),
    ("fq", "quick set"),
    ("fw", "wide set"),
    ("ar", "roll spike"),
    ("as", "sunback spike"),
    ("ac", "scissor spike"),
    ("ah", "header"),
    ("at", "tap"),
    ("af", "free ball"),
    ("bl", "leg block"),
    ("bb", "back block"),
  )
  (as_first, as_second) = ("0-0 THA1 {code} net > MAS", "0-0 THA1 sl b5, MAS1 {code} out > THA")
  (right, wrong) = if code.starts_with("s") { (as_first, as_second) } else { (as_second, as_first) }
  expect read_line(right).touches.last()?.kind.title == title
  expect read_line(wrong) fails Mistake { .. }
}

test "a line that can't be read says why" {
  (line, message) = each(
    ("0-0 THA1 sl b5", "a rally ends with its winner, as in > THA"),
    ("0-0 THA1 sl b5 > KOR", `expected THA or MAS, but found "KOR"`),
    ("0-0 KOR1 sl b5 > THA", `expected THA or MAS, but found "KOR"`),
    ("0:0 THA1 sl b5 > THA", `"0:0" isn't a score, such as 3-2`),
    ("0--1 THA1 sl b5 > THA", `"0--1" isn't a score, such as 3-2`),
    (
      "0-99999999999999999999 THA1 sl b5 > THA",
      `"0-99999999999999999999" isn't a score, such as 3-2`,
    ),
    ("0-0 > THA", `"" isn't a player, a kind of touch and a zone`),
    ("0-0 THA1 sl b5 MAS2 > THA", `"THA1 sl b5 MAS2" isn't a player, a kind of touch and a zone`),
    ("0-0 THA sl b5 > THA", `"THA" isn't a player, such as THA1`),
    ("0-0 THÄ1 sl b5 > THA", `"THÄ1" isn't a player, such as THA1`),
    ("0-0 THA1 zz b5 > THA", `"zz" isn't a kind of touch`),
    ("0-0 THA1 sl d5 > THA", `"d5" isn't a zone: write a1 to c6, net or out`),
  )
  expect mistake_in(line) == message
}

test "a rally has one serve, which comes first" {
  expect mistake_in("0-0 THA1 ar {each("b5", "net")} > THA") == "a rally begins with a serve"
  expect mistake_in("0-0 THA1 sl b5, MAS1 sl b2 > THA") == "only the first touch can be a serve"
}

test "a missed serve is accepted exactly when it's the only touch and the other team wins" {
  (server, winner) = (each("THA", "MAS"), each("THA", "MAS"))
  serve = "{server}1 {each("sl", "si", "ss", "sd")} {each("net", "out", "NET")}"

  // The last two have other mistakes as well, which only follow from this one.
  rest = each("", ", THA2 rf b2", ", MAS2 rf out", ", {server}1 sl b5", ", THA2 rf b2, MAS2 rf b5")
  expected = if not rest.is_empty() {
    "play goes on after the missed serve"
  } else if winner == server {
    "{server} is given the point after its own missed serve"
  } else {
    "no mistake"
  }

  expect mistake_in("0-0 {serve}{rest} > {winner}", near: each(Slot.all)) == expected
}

test "a forgotten change of ends is noticed" {
  expect mistake_in("0-0 THA1 sl b2 > THA", near: :second) == "no mistake"
  expect mistake_in("0-0 THA1 sl b2 > THA", near: :first)
    == "THA serves into its own half. Did the teams change ends?"
}

test "a team plays the ball in its own half, off the net or outside the lines" {
  expect mistake_in("0-0 THA1 sl b5, THA2 rf b4 > THA")
    == "touch 2 is by THA, but the ball is in the other half"
  expect mistake_in("0-0 THA1 sl b5, MAS3 rf net, MAS2 rf out, MAS1 af b2 > MAS") == "no mistake"
}

test "after the serve, either team may play on from the net or out, and either may win" {
  rest = each("", ", THA2 af b5", ", MAS3 af b2")
  line = "0-0 THA1 sl b5, MAS2 rf {each("net", "out")}{rest} > {each("THA", "MAS")}"
  expect mistake_in(line) == "no mistake"
}

test "a slip in a shirt number can't put a fourth player on the court" {
  line = "0-0 THA1 sl a6, MAS1 rf b5, MAS2 fh b4, MAS3 ar b3, THA3 bl b5, MAS22 rf out > THA"
  expect mistake_in(line) == "MAS has more than 3 players in this rally: 1, 2, 3, 22"
}

test "any three players of each team may touch the ball, in any order" (
  thai_shirts: [u8; 3],
  malaysian_shirts: [u8; 3],
  turns: List<u8>,
) {
  players = thai_shirts.map(shirt => "THA{shirt}") + malaysian_shirts.map(shirt => "MAS{shirt}")
  touches = (players + turns.map(turn => players[turn % 6])).map(player => "{player} rf net")
  expect mistake_in("0-0 {players[3]} sl b2, {touches.join(", ")} > THA") == "no mistake"
}

test "any text is a rally or a mistake" (text: Text) {
  _ = mistake_in(text)
  _ = mistake_in("0-0 {text} sl b5 > THA")
}
