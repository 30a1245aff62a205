# A made-up tournament, with sets to 15 points. README.md explains the shorthand.
team THA Thailand
team MAS Malaysia
team KOR South Korea
team INA Indonesia

match THA KOR Group stage
set 1
near KOR
0-0 THA1 sd a3, KOR3 rf a3, KOR2 fh b3, KOR3 as c5, THA3 rt out > KOR
0-1 KOR1 si c5, THA2 rf b4, THA2 fh b4, THA3 ar a1 > THA
1-1 THA1 si b3, KOR2 rf c2, KOR2 fh b3, KOR3 af b4, THA2 rf b4, THA2 fw c4, THA3 ar a1 > THA
2-1 KOR1 sd c4, THA2 rh a5, THA2 fh a4, THA3 af c2, KOR3 rf a3, KOR2 fh c3, KOR3 ar a6 > KOR
2-2 THA1 sd c3, KOR2 rf b3, KOR2 fq b3, KOR3 ar a4, THA3 bl out > KOR
2-3 KOR1 si b6, THA1 rf b4, THA2 fq b4, THA3 at a3 > THA
3-3 THA1 sl c1 > THA
4-3 KOR1 si b6, THA1 rf c4, THA2 fw c4, THA3 as a1, KOR1 rf c3, KOR2 fq b3, KOR3 ar a6 > KOR
4-4 THA1 si b2, KOR3 rf a3, KOR2 fh c3, KOR3 as c5, THA2 rt b4, THA2 fq b4, THA3 ar out > KOR
4-5 KOR1 sl a6, THA1 rh b4, THA2 fh a4, THA3 ar a3, KOR3 bb c4 > KOR
4-6 THA1 sl a2, KOR2 rh b3, KOR2 fh c3, KOR3 ac c5 > KOR
4-7 KOR1 sd net > THA
5-7 THA1 sl a1 > THA
6-7 KOR1 si net > THA
7-7 THA1 sl c2, KOR3 rt a3, KOR2 fh c3, KOR3 as c4, THA3 rt c5, THA2 fw c4, THA3 af a2, KOR3 rf b2, KOR2 fw a3, KOR3 at b4 > KOR
7-8 KOR1 sd c5, THA3 rf c4, THA2 fh a4, THA3 ar c3 > THA
8-8 THA1 sl a2, KOR3 rc b2, KOR2 fw a3, KOR3 ar a6, THA1 rt a4, THA2 fw a4, THA3 ar c2 > THA
9-8 KOR1 si net > THA
10-8 THA1 sl c1, KOR1 rc out > THA
11-8 KOR1 si a6, THA1 rf a4, THA2 fw c4, THA3 as c2 > THA
12-8 THA1 sl b1, KOR1 rt out > THA
13-8 KOR1 si c5, THA2 rf out > KOR
13-9 THA1 si b2, KOR2 rf b2, KOR2 fw c3, KOR3 af a5, THA2 rh out > KOR
13-10 KOR1 sl c5, THA3 rf b4, THA2 fh b4, THA3 at b3, KOR2 rf a3, KOR2 fq c3, KOR3 ar c4, THA3 bl c3 > THA
14-10 THA1 sd a3, KOR2 rf b3, KOR2 fh b3, KOR3 ar c6, THA1 rf out > KOR
14-11 KOR1 sd a5, THA3 rf b5, THA2 fw a4, THA3 as b1, KOR1 rh a2, KOR2 fh c3, KOR3 ah a5, THA3 rf c4, THA2 fq b4, THA3 ar a2 > THA
set 2
near THA
0-0 KOR1 si b1 > KOR
0-1 THA1 sl a6, KOR1 rt b4, KOR2 fq b4, KOR3 ar c2, THA3 rt out > KOR
0-2 KOR1 sd b3, THA3 rf b2, THA2 fh b3, THA3 ah c6, KOR1 rf b4, KOR2 fq b4, KOR3 as net > THA
1-2 THA1 sd a4, KOR2 rf c4, KOR2 fw c4, KOR3 ar c1, THA1 rf a2, THA2 fh b3, THA3 ar b6 > THA
2-2 KOR1 si a2, THA3 rh c2, THA2 fh b3, THA3 ah c5 > THA
3-2 THA1 si b5, KOR2 rf a4, KOR2 fw a4, KOR3 as a1 > KOR
3-3 KOR1 sl b1, THA1 rh out > KOR
3-4 THA1 si b5, KOR3 rf b4, KOR2 fq b4, KOR3 ar c1 > KOR
3-5 KOR1 sl b1 > KOR
3-6 THA1 si a6, KOR1 rf b4, KOR2 fh a4, KOR3 ar b2 > KOR
3-7 KOR1 sl c1, THA1 rt c2, THA2 fh b3, THA3 as a6 > THA
4-7 THA1 sl c5, KOR2 rh out > THA
5-7 KOR1 si b1, THA1 rf b3, THA2 fh c3, THA3 ar a4 > THA
6-7 THA1 si c5, KOR2 rf b4, KOR2 fq b4, KOR3 ar b1 > KOR
6-8 KOR1 sl c2 > KOR
6-9 THA1 sl out > KOR
6-10 KOR1 sl c1 > KOR
6-11 THA1 sl c6, KOR1 rt b4, KOR2 fh a4, KOR3 at a2, THA2 rf b3, THA2 fw a3, THA3 at c4, KOR2 rf c4, KOR2 fh a4, KOR3 as a3, THA3 bl out > KOR
6-12 KOR1 sd b3, THA2 rf a2, THA2 fw a3, THA3 ar a4 > THA
7-12 THA1 sd c4, KOR3 rf b5, KOR2 fh a4, KOR3 ar b3 > KOR
7-13 KOR1 si a2, THA2 rf b3, THA2 fq b3, THA3 ar b6 > THA
8-13 THA1 sl b6, KOR1 rf c4, KOR2 fq a4, KOR3 as a1 > KOR
8-14 KOR1 sl a1, THA1 rh b3, THA2 fh b3, THA3 at b4, KOR2 rt b5, KOR2 fh a4, KOR3 ar b2 > KOR
set 3
near KOR
0-0 THA1 sl b1, KOR1 rf out > THA
1-0 KOR1 si c5, THA3 rf a4, THA2 fq b4, THA3 at a3 > THA
2-0 THA1 sl c1, KOR1 rf a2, KOR2 fw a3, KOR3 ar a6, THA1 rf a4, THA2 fh a4, THA3 as net > KOR
2-1 KOR1 si a6, THA1 rt b5, THA2 fh a4, THA3 ar c2 > THA
3-1 THA1 sl a1, KOR1 rc b3, KOR2 fh c3, KOR3 as a5 > KOR
3-2 KOR1 sd c4, THA2 rc a4, THA2 fh b4, THA3 as a1, KOR1 rf b3, KOR2 fh b3, KOR3 ar b5 > KOR
3-3 THA1 sd c3, KOR2 rt a3, KOR2 fh c3, KOR3 as b5 > KOR
3-4 KOR1 sl a6 > KOR
3-5 THA1 si b2, KOR2 rf b2, KOR2 fh b3, KOR3 ar a5 > KOR
3-6 KOR1 sd b4, THA2 rt a4, THA2 fw a4, THA3 ar c1 > THA
4-6 THA1 sd a3, KOR2 rf b3, KOR2 fw a3, KOR3 at b4 > KOR
4-7 KOR1 sd c4 > KOR
near THA
4-8 THA1 si a5 > THA
5-8 KOR1 sl b2, THA2 rf b3, THA2 fq c3, THA3 ar b6 > THA
6-8 THA1 si a5, KOR3 rf c5, KOR2 fh b4, KOR3 at a3 > KOR
6-9 KOR1 si b3, THA2 rf b3, THA2 fw c3, THA3 ar c4, KOR3 bb c3 > KOR
6-10 THA1 sl net > KOR
6-11 KOR1 ss b1, THA1 rf b3, THA2 fh c3, THA3 ar a6, KOR1 rf c4, KOR2 fq a4, KOR3 ar c3 > KOR
6-12 THA1 sd b4, KOR2 rf b4, KOR2 fh a4, KOR3 at a3, THA2 rf c2, THA2 fw c3, THA3 ar a4 > THA
7-12 KOR1 si b2, THA2 rt b2, THA2 fw a3, THA3 ah c5 > THA
8-12 THA1 sl a6 > THA
9-12 KOR1 si b1, THA1 rf b3, THA2 fh b3, THA3 as c4 > THA
10-12 THA1 sl c6, KOR1 rf b4, KOR2 fh a4, KOR3 ar c1 > KOR
10-13 KOR1 sd a3, THA2 rf a3, THA2 fq b3, THA3 ah c5, KOR3 rf c5, KOR2 fh a4, KOR3 ah a1, THA1 rf b3, THA2 fw a3, THA3 ah a6 > THA
11-13 THA1 sd c4, KOR3 rf c4, KOR2 fh a4, KOR3 as b3, THA3 bl c5 > THA
12-13 KOR1 sd b3, THA2 rf b3, THA2 fw a3, THA3 ar c5 > THA
13-13 THA1 sl a5, KOR2 rh out > THA
14-13 KOR1 si b2, THA2 rt a3, THA2 fw a3, THA3 ar b4, KOR3 bb b2 > KOR
14-14 THA1 sl a6, KOR1 rc a5, KOR2 fw c4, KOR3 af a1, THA1 rf b3, THA2 fq b3, THA3 ar a5 > THA
15-14 KOR1 si b1, THA1 rt b3, THA2 fq b3, THA3 ar a6 > THA
16-14 THA1 sl b6, KOR1 rf a5, KOR2 fh a4, KOR3 as c1 > KOR
16-15 KOR1 sl c1, THA1 rc b3, THA2 fq b3, THA3 ar a5, KOR2 rf b4, KOR2 fh a4, KOR3 ar a2 > KOR
16-16 THA1 sd c4, KOR2 rh c4, KOR2 fh a4, KOR3 as a2 > KOR

match INA THA Group stage
set 1
near INA
0-0 INA1 sd b4, THA2 rf b4, THA2 fh a4, THA3 at b3 > THA
0-1 THA1 sl b1, INA1 rt c2, INA2 fh c3, INA3 ah c5, THA2 rf b4, THA2 fh b4, THA3 ar b1, INA1 rt a3, INA2 fh c3, INA3 ar a5, THA2 rf c5, THA2 fw c4, THA3 as a2, INA2 rh b2, INA2 fh c3, INA3 ar a5, THA3 rf b4, THA2 fq b4, THA3 ar a2, INA2 rt b2, INA2 fw c3, INA3 at a4, THA2 rt c5, THA2 fh a4, THA3 ar b3, INA3 bl out > THA
0-2 INA1 sd a4, THA2 rf b4, THA2 fh a4, THA3 ar c1 > THA
0-3 THA1 sd a3 > THA
0-4 INA1 sl a6 > INA
1-4 THA1 sl c1, INA1 rf b3, INA2 fw a3, INA3 ar out > THA
1-5 INA1 si b6, THA1 rf b4, THA2 fh b4, THA3 as a3 > THA
1-6 THA1 si a1 > THA
1-7 INA1 sl b6 > INA
2-7 THA1 sl out > INA
3-7 INA1 ss c5, THA2 rf a4, THA2 fh a4, THA3 ar c2, INA3 rf out > THA
3-8 THA1 si net > INA
4-8 INA1 sl a5, THA3 rh out > INA
5-8 THA1 si b2 > THA
5-9 INA1 sl a6, THA1 rh c4, THA2 fh a4, THA3 ar a3, INA3 bl a4 > INA
6-9 THA1 sl net > INA
7-9 INA1 si b6, THA1 rf c4, THA2 fq a4, THA3 as c1 > THA
7-10 THA1 sd a3, INA2 rt b3, INA2 fw c3, INA3 as net > THA
7-11 INA1 sl out > THA
7-12 THA1 sl c2, INA3 rh b2, INA2 fw a3, INA3 af b5, THA2 rh b4, THA2 fh a4, THA3 as c2 > THA
7-13 INA1 ss c5, THA3 rf b4, THA2 fq a4, THA3 ar b2 > THA
7-14 THA1 sl c1, INA1 rf c3, INA2 fh c3, INA3 ar out > THA
set 2
near THA
0-0 THA1 sl a6, INA1 rc out > THA
0-1 INA1 si b2, THA3 rh b3, THA2 fq b3, THA3 as net > INA
1-1 THA1 sl a6, INA1 rf out > THA
1-2 INA1 si a2, THA2 rf b2, THA2 fh c3, THA3 as c6, INA1 rh b4, INA2 fh a4, INA3 ar c2 > INA
2-2 THA1 sl b5, INA2 rf a4, INA2 fq b4, INA3 as a3, THA3 bl c4 > THA
2-3 INA1 sl c1 > INA
3-3 THA1 si b5, INA3 rf b4, INA2 fh a4, INA3 as b2, THA3 rf b3, THA2 fh c3, THA3 ar net > INA
4-3 INA1 sd a3, THA2 rf b2, THA2 fh b3, THA3 ar a4 > THA
4-4 THA1 sl a5, INA2 rh out > THA
4-5 INA1 sl c1, THA1 rf c3, THA2 fh b3, THA3 ac a6 > THA
4-6 THA1 sl a6, INA1 rt c4, INA2 fq b4, INA3 ac a2, THA3 rf b3, THA2 fh c3, THA3 as c6 > THA
4-7 INA1 si c1, THA1 rf b2, THA2 fh b3, THA3 ar c5, INA2 rt out > THA
4-8 THA1 sl a6, INA1 rt out > THA
4-9 INA1 si b2, THA3 rf a3, THA2 fq c3, THA3 ar b5 > THA
4-10 THA1 sl c6, INA1 rh a5, INA2 fh a4, INA3 at a2 > INA
5-10 INA1 sl a1 > INA
6-10 THA1 si b6 > THA
6-11 INA1 sl b2, THA2 rf b3, THA2 fh c3, THA3 as a5 > THA
6-12 THA1 sl a6, INA1 rf b4, INA2 fh a4, INA3 ar c1, THA1 rt out > INA
7-12 INA1 ss a2, THA2 rf c3, THA2 fw a3, THA3 af b6, INA1 rf c5, INA2 fh a4, INA3 ar b3, THA3 bl c5, INA3 rf b4, INA2 fq b4, INA3 as c1 > INA
8-12 THA1 sd b4 > THA
8-13 INA1 sl c2, THA3 rf b3, THA2 fh c3, THA3 as b4, INA3 bb b2, THA2 rh b2, THA2 fh b3, THA3 as c5 > THA
8-14 THA1 sl c6, INA1 rh c4, INA2 fh b4, INA3 ah a1, THA1 rf b3, THA2 fh c3, THA3 ar a6 > THA

match THA MAS Group stage
set 1
near MAS
0-0 THA1 sl a2, MAS3 rf b3, MAS2 fq a3, MAS3 ar a6 > MAS
0-1 MAS1 si a5, THA2 rf b4, THA2 fw c4, THA3 ac b3, MAS3 bl out > THA
1-1 THA1 sd a3, MAS2 rf b3, MAS2 fq b3, MAS3 ar c6 > MAS
1-2 MAS1 si a5, THA3 rf c5, THA2 fh a4, THA3 af a1, MAS1 rf b2, MAS2 fh c3, MAS3 ah c6, THA1 rt b5, THA2 fw c4, THA3 ar net > MAS
1-3 THA1 sl c2 > THA
2-3 MAS1 sl a6 > MAS
2-4 THA1 sl b2 > THA
3-4 MAS1 sl b6, THA1 rf a4, THA2 fh b4, THA3 as c2 > THA
4-4 THA1 sl c1, MAS1 rh b2, MAS2 fw a3, MAS3 as b5, THA3 rh b4, THA2 fw a4, THA3 ar c3, MAS3 bl b5, THA3 rt out > MAS
4-5 MAS1 sl c6, THA1 rh b4, THA2 fq a4, THA3 as c3, MAS3 bl c5 > MAS
4-6 THA1 sl c1, MAS1 rc b2, MAS2 fh c3, MAS3 af c5, THA3 rf a4, THA2 fh a4, THA3 ar b2 > THA
5-6 MAS1 sl a6, THA1 rh a4, THA2 fw c4, THA3 as c1, MAS1 rc b2, MAS2 fh c3, MAS3 ah b5, THA2 rf a4, THA2 fq b4, THA3 ar c3 > THA
6-6 THA1 sl b1, MAS1 rf b3, MAS2 fq b3, MAS3 as c6, THA1 rh a4, THA2 fw c4, THA3 ar a2 > THA
7-6 MAS1 sl net > THA
8-6 THA1 sl c1, MAS1 rf a3, MAS2 fh c3, MAS3 ah c5 > MAS
8-7 MAS1 sl b6, THA1 rc out > MAS
8-8 THA1 si b2, MAS2 rf a3, MAS2 fw a3, MAS3 ar b6, THA1 rh c5, THA2 fh a4, THA3 ac a1, MAS1 rf out > THA
9-8 MAS1 si b6, THA1 rf b4, THA2 fq b4, THA3 ar c2 > THA
10-8 THA1 sl net > MAS
10-9 MAS1 si c5, THA2 rf out > MAS
10-10 THA1 sd a3, MAS2 rf b2, MAS2 fh b3, MAS3 ah c6, THA1 rf b4, THA2 fq b4, THA3 ar c3 > THA
11-10 MAS1 sl a6, THA1 rc b4, THA2 fq a4, THA3 ac net > MAS
11-11 THA1 sl c1 > THA
12-11 MAS1 sl a6 > MAS
12-12 THA1 sd b3, MAS2 rh a2, MAS2 fh b3, MAS3 as a6, THA1 rh b4, THA2 fw c4, THA3 ar c2 > THA
13-12 MAS1 sl c5, THA3 rc out > MAS
13-13 THA1 sl net > MAS
13-14 MAS1 sd a5, THA2 rt a5, THA2 fh a4, THA3 ar c2, MAS2 rf a3, MAS2 fh c3, MAS3 as a4, THA3 bb c2 > THA
14-14 THA1 sl a1 > THA
15-14 MAS1 sl a6, THA1 rh b5, THA2 fh a4, THA3 as a3, MAS2 rf b2, MAS2 fh c3, MAS3 af c5 > MAS
15-15 THA1 sd a3, MAS2 rf a3, MAS2 fh c3, MAS3 ar a6 > MAS
15-16 MAS1 si b4, THA2 rf b4, THA2 fw c4, THA3 ar c1 > THA
16-16 THA1 si a2, MAS3 rf b3, MAS2 fw c3, MAS3 as b5, THA3 rh b4, THA2 fh b4, THA3 ar net > MAS
set 2
near THA
0-0 MAS1 sl c2, THA3 rf b2, THA2 fh c3, THA3 ar c5 > THA
1-0 THA1 sl a5, MAS3 rf c5, MAS2 fh a4, MAS3 as c3, THA3 bb a4, MAS3 rf b4, MAS2 fw c4, MAS3 ar c2 > MAS
1-1 MAS1 si b2, THA2 rc b3, THA2 fh b3, THA3 ar b6 > THA
2-1 THA1 si b6, MAS1 rt b5, MAS2 fh a4, MAS3 as a1 > MAS
2-2 MAS1 sl c1, THA1 rh out > MAS
2-3 THA1 sl b6, MAS1 rf b4, MAS2 fw c4, MAS3 as a3, THA3 bb c4 > THA
3-3 MAS1 sl b1 > MAS
3-4 THA1 sd c4, MAS2 rt b4, MAS2 fh a4, MAS3 as a3, THA2 rf b2, THA2 fh c3, THA3 af c6, MAS1 rh b4, MAS2 fw c4, MAS3 ar c1 > MAS
3-5 MAS1 si b2, THA2 rf b2, THA2 fh c3, THA3 as c5 > THA
4-5 THA1 sl c5, MAS3 rt b5, MAS2 fh a4, MAS3 ar c2 > MAS
4-6 MAS1 si b2 > MAS
4-7 THA1 sl c6, MAS1 rt a5, MAS2 fh a4, MAS3 as net > THA
5-7 MAS1 sl b2, THA3 rf b3, THA2 fq a3, THA3 ar b5 > THA
6-7 THA1 sl a6 > THA
7-7 MAS1 sl c1 > MAS
7-8 THA1 sl a5, MAS3 rf b5, MAS2 fw c4, MAS3 as a1, THA1 rf b3, THA2 fq b3, THA3 ar net > MAS
7-9 MAS1 sd a3, THA3 rf c3, THA2 fw a3, THA3 at b4, MAS2 rf b4, MAS2 fh b4, MAS3 as a2, THA3 rf c3, THA2 fw c3, THA3 at c4 > THA
8-9 THA1 sd c4, MAS3 rf b4, MAS2 fw a4, MAS3 ar c1, THA1 rf c3, THA2 fq b3, THA3 ar net > MAS
8-10 MAS1 sl c2, THA2 rf b3, THA2 fq b3, THA3 ar c5, MAS2 rf b4, MAS2 fh a4, MAS3 at c3 > MAS
8-11 THA1 si b5, MAS2 rf a4, MAS2 fh b4, MAS3 ar out > THA
9-11 MAS1 sl b1 > MAS
9-12 THA1 sl net > MAS
9-13 MAS1 sl c1, THA1 rf out > MAS
9-14 THA1 si b4 > THA
10-14 MAS1 ss c2, THA2 rf b3, THA2 fh b3, THA3 ar a6, MAS1 rh b5, MAS2 fh a4, MAS3 af b3, THA2 rf a3, THA2 fq b3, THA3 as a4, MAS3 bl a2 > MAS

match MAS INA Semifinal
set 1
near INA
0-0 MAS1 sd a3, INA2 rf a3, INA2 fh b3, INA3 ar c6 > INA
0-1 INA1 si b5, MAS2 rf a5, MAS2 fw c4, MAS3 ah c2, INA2 rf c2, INA2 fw a3, INA3 ar a5 > INA
0-2 MAS1 sd a3, INA3 rt b2, INA2 fh b3, INA3 at b4, MAS2 rf b4, MAS2 fw c4, MAS3 as c1 > MAS
1-2 INA1 si b5, MAS2 rf b5, MAS2 fh a4, MAS3 ar out > INA
1-3 MAS1 sd c3, INA2 rf c3, INA2 fq b3, INA3 ar net > MAS
2-3 INA1 sd c4, MAS2 rf b4, MAS2 fq b4, MAS3 ar c1 > MAS
3-3 MAS1 ss a1, INA1 rf out > MAS
4-3 INA1 sl b6, MAS1 rc out > INA
4-4 MAS1 sl c2, INA2 rh b2, INA2 fh b3, INA3 ah b6, MAS1 rf a5, MAS2 fh a4, MAS3 ar b2 > MAS
5-4 INA1 sd a4, MAS2 rf b5, MAS2 fh a4, MAS3 ah a2, INA3 rf b3, INA2 fq c3, INA3 as c5, MAS3 rf b4, MAS2 fh a4, MAS3 ar out > INA
5-5 MAS1 sl c1 > MAS
6-5 INA1 ss b5, MAS3 rf b5, MAS2 fh b4, MAS3 af c3, INA2 rf b3, INA2 fq b3, INA3 ar c4, MAS3 bl b2 > MAS
7-5 MAS1 sd a3 > MAS
8-5 INA1 sl c6, MAS1 rf b5, MAS2 fh b4, MAS3 af a3, INA2 rf c3, INA2 fw c3, INA3 ar b5 > INA
8-6 MAS1 sl out > INA
8-7 INA1 sl b5, MAS3 rf b4, MAS2 fh a4, MAS3 ah a1, INA1 rt b3, INA2 fh c3, INA3 ar a5 > INA
8-8 MAS1 si c1, INA1 rh out > MAS
9-8 INA1 sl net > MAS
10-8 MAS1 si a1, INA1 rf c3, INA2 fq b3, INA3 ac c6 > INA
10-9 INA1 sl a6, MAS1 rf b5, MAS2 fw c4, MAS3 ar c1 > MAS
11-9 MAS1 si a2, INA3 rt b3, INA2 fq b3, INA3 ac c6 > INA
11-10 INA1 si c5, MAS3 rf a4, MAS2 fq b4, MAS3 ar c1 > MAS
12-10 MAS1 sl out > INA
12-11 INA1 sl a6 > INA
12-12 MAS1 sl net > INA
12-13 INA1 sl out > MAS
13-13 MAS1 sl c2, INA3 rc out > MAS
14-13 INA1 ss b6, MAS1 rf b4, MAS2 fq b4, MAS3 as a3, INA3 bl b4 > INA
14-14 MAS1 sl c1, INA1 rt b2, INA2 fh c3, INA3 ah c6 > INA
14-15 INA1 sl a6, MAS1 rt b5, MAS2 fh b4, MAS3 af b2, INA2 rf b3, INA2 fq a3, INA3 ar a5, MAS2 rh b4, MAS2 fq b4, MAS3 at b3 > MAS
15-15 MAS1 sl c1 > MAS
16-15 INA1 sd a4, MAS2 rf b4, MAS2 fw a4, MAS3 ar b1, INA1 rf a3, INA2 fh c3, INA3 as c4, MAS3 rf c5, MAS2 fw a4, MAS3 as a2 > MAS
set 2
near MAS
0-0 INA1 si b2, MAS3 rf c3, MAS2 fq b3, MAS3 ar b5 > MAS
1-0 MAS1 sl a6, INA1 rt a5, INA2 fh a4, INA3 ar c2 > INA
1-1 INA1 sd a3, MAS3 rf b3, MAS2 fh b3, MAS3 ar a6, INA1 rh out > MAS
2-1 MAS1 si b5, INA3 rf b5, INA2 fw c4, INA3 as b3, MAS3 bl out > INA
2-2 INA1 sl b1 > INA
2-3 MAS1 si b5, INA3 rf c5, INA2 fh a4, INA3 ar c1 > INA
2-4 INA1 sl net > MAS
3-4 MAS1 ss c5, INA2 rf b4, INA2 fw a4, INA3 ar c3, MAS3 bl out > INA
3-5 INA1 si b1, MAS1 rc b2, MAS2 fh b3, MAS3 ah c5, INA2 rt a4, INA2 fh a4, INA3 ar c1 > INA
3-6 MAS1 sl a6, INA1 rf b4, INA2 fq b4, INA3 as c3, MAS3 bl out > INA
3-7 INA1 sl a1, MAS1 rf b2, MAS2 fh c3, MAS3 as c4, INA3 bl out > MAS
4-7 MAS1 ss b5, INA2 rf a4, INA2 fw c4, INA3 as a3, MAS3 bl a4 > MAS
5-7 INA1 si a2, MAS2 rf b3, MAS2 fh c3, MAS3 ac c6 > MAS
6-7 MAS1 si b6, INA1 rf b4, INA2 fh a4, INA3 at a3, MAS2 rf b3, MAS2 fq c3, MAS3 as b4, INA3 bb out > MAS
7-7 INA1 si a2, MAS3 rf b3, MAS2 fh c3, MAS3 as out > INA
7-8 MAS1 si net > INA
7-9 INA1 si b1, MAS1 rf b3, MAS2 fh c3, MAS3 ar out > INA
7-10 MAS1 si b6, INA1 rf a4, INA2 fh a4, INA3 as b3, MAS3 bl out > INA
7-11 INA1 sl c2 > INA
7-12 MAS1 ss c6, INA1 rt a5, INA2 fw c4, INA3 ar a1, MAS1 rf c3, MAS2 fq b3, MAS3 as c6 > MAS
8-12 INA1 sl b1, MAS1 rc b3, MAS2 fq b3, MAS3 ar net > INA
8-13 MAS1 sl a6, INA1 rc b5, INA2 fw c4, INA3 ar c2 > INA
8-14 INA1 sl a2, MAS3 rt a3, MAS2 fw a3, MAS3 as c5, INA3 rf b4, INA2 fq b4, INA3 ar c2 > INA
set 3
near INA
0-0 MAS1 si b1, INA1 rf b2, INA2 fh c3, INA3 as c6 > INA
0-1 INA1 sd b4, MAS3 rh b5, MAS2 fh a4, MAS3 ah b1 > MAS
1-1 MAS1 sl c1 > MAS
2-1 INA1 sd c4, MAS2 rf b4, MAS2 fw a4, MAS3 ar a2 > MAS
3-1 MAS1 sl c2, INA3 rf c3, INA2 fq b3, INA3 ar net > MAS
4-1 INA1 ss b5, MAS3 rt a5, MAS2 fh a4, MAS3 ar b1, INA1 rh b2, INA2 fh c3, INA3 af c5, MAS2 rf a5, MAS2 fh b4, MAS3 af c2, INA3 rf b3, INA2 fh c3, INA3 as a5, MAS3 rh b4, MAS2 fh b4, MAS3 as a2, INA2 rh b3, INA2 fh b3, INA3 ar c4, MAS3 rt b4, MAS2 fh b4, MAS3 ar c1 > MAS
5-1 MAS1 sl c1, INA1 rf b3, INA2 fh b3, INA3 ar a6, MAS1 rh b5, MAS2 fh a4, MAS3 ar b2 > MAS
6-1 INA1 sl b6 > INA
6-2 MAS1 sl a1, INA1 rt a3, INA2 fq b3, INA3 ar net > MAS
7-2 INA1 si c5, MAS2 rf b4, MAS2 fh b4, MAS3 ar a2, INA2 rt out > MAS
near MAS
8-2 MAS1 si b4 > MAS
9-2 INA1 si a2, MAS2 rf b3, MAS2 fh c3, MAS3 ar c5 > MAS
10-2 MAS1 si c6, INA1 rf c5, INA2 fh a4, INA3 ar a2, MAS3 rh b3, MAS2 fq b3, MAS3 ar c4, INA3 bl out > MAS
11-2 INA1 si c1, MAS1 rh b3, MAS2 fh b3, MAS3 ar b5, INA2 rh a4, INA2 fh b4, INA3 ac a2 > INA
11-3 MAS1 si b4, INA2 rf a4, INA2 fq b4, INA3 at a3 > INA
11-4 INA1 ss a3, MAS3 rf c3, MAS2 fh b3, MAS3 ac a4, INA3 bb out > MAS
12-4 MAS1 si a5, INA2 rh b4, INA2 fq b4, INA3 ar c3, MAS3 bb out > INA
12-5 INA1 sd b3, MAS2 rf a2, MAS2 fh c3, MAS3 ar c4, INA3 bl out > MAS
13-5 MAS1 si c5, INA2 rt b4, INA2 fh a4, INA3 as a1, MAS1 rt c2, MAS2 fw a3, MAS3 ar a5 > MAS
14-5 INA1 sl a1 > INA
14-6 MAS1 sd c4 > MAS

match MAS THA Final
set 1
near MAS
0-0 MAS1 si b5, THA2 rt b4, THA2 fh a4, THA3 ar net > MAS
1-0 THA1 sl a1, MAS1 rh a3, MAS2 fq b3, MAS3 ar a5 > MAS
2-0 MAS1 sl c5, THA3 rf b5, THA2 fh b4, THA3 ar b2 > THA
2-1 THA1 sl b2 > THA
2-2 MAS1 sl a6 > MAS
3-2 THA1 sl c1, MAS1 rh out > THA
3-3 MAS1 sl c6, THA1 rf b4, THA2 fh a4, THA3 ar a3, MAS3 bb out > THA
3-4 THA1 si b1, MAS1 rf b3, MAS2 fh c3, MAS3 ar net > THA
3-5 MAS1 si c5, THA3 rh b5, THA2 fh a4, THA3 as a2 > THA
3-6 THA1 sl c2, MAS2 rf c2, MAS2 fw a3, MAS3 as a5 > MAS
4-6 MAS1 ss b5, THA2 rh c5, THA2 fw a4, THA3 at a3, MAS2 rt b3, MAS2 fh b3, MAS3 as a6 > MAS
5-6 THA1 sl b1 > THA
5-7 MAS1 si b4, THA3 rf a5, THA2 fh a4, THA3 as a3, MAS3 bl out > THA
5-8 THA1 sd net > MAS
6-8 MAS1 sl a6 > MAS
7-8 THA1 sl c1, MAS1 rf b3, MAS2 fq b3, MAS3 ar a4 > MAS
8-8 MAS1 sl a6 > MAS
9-8 THA1 sl c1 > THA
9-9 MAS1 si c5, THA2 rf b5, THA2 fh b4, THA3 ah a3, MAS2 rf a2, MAS2 fh c3, MAS3 ah c5 > MAS
10-9 THA1 si c2, MAS2 rt b2, MAS2 fh c3, MAS3 ar a5 > MAS
11-9 MAS1 si c5, THA2 rf b5, THA2 fw c4, THA3 at c3, MAS2 rf b3, MAS2 fh b3, MAS3 at a4 > MAS
12-9 THA1 sl c1, MAS1 rf c2, MAS2 fw c3, MAS3 as b6 > MAS
13-9 MAS1 sl a6, THA1 rh out > MAS
14-9 THA1 si c3, MAS2 rt b2, MAS2 fh b3, MAS3 ah c6, THA1 rf b4, THA2 fw c4, THA3 at c2, MAS2 rf a2, MAS2 fh c3, MAS3 af a6, THA1 rf b5, THA2 fh b4, THA3 af a1, MAS1 rh b2, MAS2 fh c3, MAS3 ar c4, THA3 bl b3 > THA
14-10 MAS1 sl a6 > MAS
set 2
near THA
0-0 THA1 si b6 > THA
0-1 MAS1 si b2, THA3 rf b3, THA2 fh b3, THA3 as a5 > THA
0-2 THA1 sl a6, MAS1 rh b5, MAS2 fh a4, MAS3 ar b1 > MAS
1-2 MAS1 sd a3, THA2 rf b3, THA2 fw a3, THA3 as c5 > THA
1-3 THA1 si b4, MAS2 rf b4, MAS2 fq b4, MAS3 ar a2 > MAS
2-3 MAS1 si a2, THA2 rf c3, THA2 fh c3, THA3 ar c5 > THA
2-4 THA1 sd b4, MAS2 rf b4, MAS2 fh a4, MAS3 as b1, THA1 rh b2, THA2 fh c3, THA3 ar c5, MAS3 rf b4, MAS2 fh b4, MAS3 as b1, THA1 rf b3, THA2 fq b3, THA3 at b4 > THA
2-5 MAS1 sl c1, THA1 rt b2, THA2 fw a3, THA3 ar b6, MAS1 rf a4, MAS2 fh b4, MAS3 ar c3, THA3 bl out > MAS
3-5 THA1 sl a6, MAS1 rf a4, MAS2 fq b4, MAS3 ar b3, THA3 bl out > MAS
4-5 MAS1 si a2, THA2 rf b3, THA2 fq b3, THA3 ar a5 > THA
4-6 THA1 sd b4 > THA
4-7 MAS1 sl c1, THA1 rh out > MAS
5-7 THA1 sl a6, MAS1 rh out > THA
5-8 MAS1 sl c1, THA1 rh b2, THA2 fh c3, THA3 ar a4 > THA
5-9 THA1 sl a6, MAS1 rt b4, MAS2 fh a4, MAS3 at a3 > MAS
6-9 MAS1 si out > THA
6-10 THA1 sl c6, MAS1 rt out > THA
6-11 MAS1 sl c2, THA3 rf b3, THA2 fq b3, THA3 as a5 > THA
6-12 THA1 sl a6 > THA
6-13 MAS1 si net > THA
6-14 THA1 sl b6, MAS1 rc out > THA
set 3
near MAS
0-0 MAS1 ss b6, THA1 rf c4, THA2 fq b4, THA3 at a3 > THA
0-1 THA1 ss c2, MAS3 rf b3, MAS2 fh c3, MAS3 ar out > THA
0-2 MAS1 si b5, THA3 rt b4, THA2 fh a4, THA3 at b3 > THA
0-3 THA1 sl c1, MAS1 rf c3, MAS2 fh c3, MAS3 ar a5, THA3 rt c4, THA2 fq b4, THA3 as b1 > THA
0-4 MAS1 ss a6, THA1 rf a4, THA2 fh a4, THA3 at b3 > THA
0-5 THA1 sl a1 > THA
0-6 MAS1 sl a6, THA1 rh a4, THA2 fq b4, THA3 ar c2 > THA
0-7 THA1 si b2, MAS2 rf a3, MAS2 fq b3, MAS3 ar a6 > MAS
1-7 MAS1 sl a6, THA1 rh out > MAS
2-7 THA1 sl net > MAS
3-7 MAS1 si a6 > MAS
4-7 THA1 si b2 > THA
near THA
4-8 MAS1 sl c1, THA1 rh a2, THA2 fh c3, THA3 af c6, MAS1 rf b5, MAS2 fh b4, MAS3 as c1 > MAS
5-8 THA1 sl c6, MAS1 rc c4, MAS2 fh b4, MAS3 as b2 > MAS
6-8 MAS1 si b2, THA2 rf a2, THA2 fw a3, THA3 ar c4, MAS3 bb c3 > MAS
7-8 THA1 sl a6 > THA
7-9 MAS1 sl a2 > MAS
8-9 THA1 sd c4, MAS3 rt a4, MAS2 fh a4, MAS3 as a1, THA1 rf out > MAS
9-9 MAS1 sl c1, THA1 rf b3, THA2 fh c3, THA3 ar a5, MAS2 rc b5, MAS2 fh a4, MAS3 ah b2, THA3 rt c3, THA2 fh c3, THA3 as a6 > THA
9-10 THA1 si c5, MAS3 rh b4, MAS2 fh a4, MAS3 as a2, THA2 rf b3, THA2 fh c3, THA3 at c4, MAS2 rf c5, MAS2 fh b4, MAS3 as c2 > MAS
10-10 MAS1 sl c2 > MAS
11-10 THA1 sl net > MAS
12-10 MAS1 sl b1, THA1 rh out > MAS
13-10 THA1 sl net > MAS
14-10 MAS1 sd a3, THA3 rt b2, THA2 fh c3, THA3 ar b4, MAS3 bl c3 > MAS
