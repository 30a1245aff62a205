# Rally Pattern Explorer

Opens a sepak takraw tournament's rallies one touch at a time, showing what teams tried next and how often it won the point. It's a full-screen terminal program, written in Stet.

## The scout's shorthand
sample/cup.txt is a whole made-up tournament. A file looks like this:

    team THA Thailand
    team MAS Malaysia

    match THA MAS Final    # The title tells two meetings apart.
    set 1
    near THA               # the team at the scout's end
    0-0 THA1 sl a6 > THA
    1-0 MAS1 sd b3, THA2 rt b3, THA2 fq c3, THA3 ar a5 > THA

A rally is the score before the serve, in the order of the `match` line, then its touches, then `>` and the winner. A touch is the player (team and shirt number), the kind of touch, and where it sent the ball. Write `near` in every set, and again whenever the teams change ends.

| Serves | Receptions and digs | Sets (feeds) | Attacks | Blocks |
|-|-|-|-|-|
| `sl` instep (laces) | `rf` foot | `fh` high | `ar` roll spike | `bl` leg |
| `si` inside | `rt` thigh | `fq` quick | `as` sunback spike | `bb` back |
| `ss` sole | `rc` chest | `fw` wide | `ac` scissor spike | |
| `sd` drop | `rh` head | | `ah` header | |
| | | | `at` tap | |
| | | | `af` free ball | |

The scout sits behind one end, and always names squares as he sees them. A ball can also go to `net` or `out`. A blocked attack gets the square where the blocker met it.

    a6 b6 c6    far end
    a5 b5 c5
    a4 b4 c4
    ========    net
    a3 b3 c3
    a2 b2 c2
    a1 b1 c1    near end, with the scout behind it
