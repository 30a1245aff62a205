// Tournaments for the tests.
import ./play { Plays }
import ./shorthand
import ./tournament { Tournament }

pub const teams = "team THA Thailand\nteam MAS Malaysia\n"

// Five lines, after which a rally may come.
pub const opening = teams + "match THA MAS Final\nset 1\nnear THA\n"
pub const one_ace = opening + "0-0 THA1 sl a6 > THA\n"

// The opponent's name and the title both have a space that a scout might leave out.
pub const semi_final = """
  team THA Thailand
  team VIE Viet Nam
  match THA VIE Semi final
  set 1
  near THA
  0-0 THA1 sl a6 > THA
  """

// THA plays both matches, is named second in one, and has each end in turn. Its instep serves land
// on the same place as it sees the court, but for the one into the net.
pub const two_matches = """
  team THA Thailand
  team MAS Malaysia
  team KOR Korea

  match THA MAS Group A
  set 1
  near THA
  0-0 THA1 sl a6 > THA
  1-0 THA1 sl a6, MAS2 rf b4, MAS2 fh a4, MAS3 ar c2 > MAS
  1-1 MAS1 sd b3, THA2 rt b3, THA2 fq c3, THA3 as a5 > THA
  set 2
  near MAS
  9-12 THA1 sl c1, MAS2 rf out > THA

  match KOR THA Final
  set 1
  near KOR
  3-8 THA4 sl c1, KOR2 rh b3, KOR3 at b4 > KOR
  4-8 THA1 sl net > KOR
  """

// Its rallies are on lines 6 to 9, 11 and 12, and THA attacks twice in the one on line 9.
pub const attacks = opening + """
  0-0 THA1 sl a6 > THA
  1-0 MAS1 sd b3, THA1 rf b3, THA2 fq c3, THA3 ar a5 > THA
  2-0 THA1 sl c5, MAS1 rf b4, MAS2 fh a4, MAS3 as b2, THA1 rt b3, THA2 fh a3, THA3 ar c6, MAS1 rf out > THA
  3-0 MAS1 si a1, THA1 rf b3, THA2 fh b3, THA3 at b4, MAS1 rf b4, MAS2 fh c4, MAS3 ar b2, THA1 rf b3, THA2 fq b3, THA3 ar out > MAS
  near MAS
  3-1 MAS1 sd b5, THA1 rh b4, THA2 ar c2, MAS1 rf b3, MAS2 fh b3, MAS3 ar a6 > MAS
  3-2 THA1 sl net > MAS
  """

// How many letters a made-up team's name has.
pub type NameSize = Int where 1 <= it <= 80

pub fn read(text: Str) -> Tournament {
  var reader = shorthand.Reader.new()
  reader.add_file("cup.txt", text)
  if reader.problems.first() is some(problem) { panic("{problem.describe()}") }
  reader.tournament
}

pub fn plays(team: Str) -> Plays { play.plays_of(read(two_matches).rallies, team) }

pub fn line_numbers(listed: Plays) -> List<Size> { listed.map(each => each.source.line_number) }

pub const sample: Str = embed "../sample/cup.txt"
