$ audit
every ranking and every count was reproduced bit for bit
cases: 9 confirmed, 13 withdrawn, 5 open
$ tables
part                    failures  code               lit            unlit
egr-valve                     22
                                  P0401               18                4
                                  P0404                9               13
                                  P0217                1               21
                                  P0299                4               18  learned
turbo-actuator                12
                                  P0299                7                5
                                  P0401                4                8
                                  P0101                4                8  learned
                                  U1                   1               11  learned
                                  U2                   1               11  learned
                                  U3                   1               11  learned
                                  U4                   1               11  learned
boost-hose                    13
                                  P0299               12                1
                                  P0101                0                1
                                  P0401                1               12  learned
                                  U1                   1               12  learned
right-sensor                   0
                                  C0035                0                0
left-sensor                    0
                                  C0035                0                0
kühler          1000000000000000
                                  P0217  333333333333333  666666666666667
fuel-pump                      5
                                  P0087                5                0
                                  P0299                1                4
$ cases
case  truck          likeliest       codes
   5  no-candidates  -               Z1
   6  underflow      turbo-actuator  P0299 P0401 X1 X10 X100 X101 X102 X103 X104 X105 X106 X107 X108 X109 X11 X110 X111 
  13  Bär 2          turbo-actuator  P0299 P0401 U2
  20  Bär 3          turbo-actuator  P0299 P0401 U3
  27  Bär 4          turbo-actuator  P0299 P0401 U4
$ history
2027-01-07T08:58:26.935938Z described egr-valve turbo-actuator boost-hose right-sensor left-sensor kühler
2027-01-07T08:58:26.947855Z opened case 1: truck T1, codes P0299 P0401
2027-01-07T08:58:26.958299Z confirmed case 1 as egr-valve
2027-01-07T08:58:26.967809Z opened case 2: truck T1, codes P0101 U1
2027-01-07T08:58:26.978573Z confirmed case 2 as turbo-actuator
2027-01-07T08:58:26.989175Z opened case 3: truck T1, codes C0035
2027-01-07T08:58:26.999335Z withdrew case 3
2027-01-07T08:58:27.009233Z opened case 4: truck Bär 1, codes P0299 P0401 U1
2027-01-07T08:58:27.019583Z opened case 5: truck no-candidates, codes Z1
2027-01-07T08:58:27.031920Z opened case 6: truck underflow, codes P0299 P0401 X1 X10 X100 X101 X102 X103 X104 X105 X106 
2027-01-07T08:58:27.047844Z opened case 7: truck 00000000000000000000000000000000000000000000000000000000000000000000000
2027-01-07T08:58:27.069792Z withdrew case 7
2027-01-07T08:58:27.084689Z opened case 8: truck 00000000000000000000000000000000000000000000000000000000000000000000000
2027-01-07T08:58:27.109887Z withdrew case 8
2027-01-07T08:58:27.125537Z opened case 9: truck 00000000000000000000000000000000000000000000000000000000000000000000000
2027-01-07T08:58:27.154935Z withdrew case 9
2027-01-07T08:58:27.166882Z opened case 10: truck T2, codes P0299 P0401
2027-01-07T08:58:27.177919Z confirmed case 10 as egr-valve
2027-01-07T08:58:27.189021Z opened case 11: truck T2, codes P0101 U2
2027-01-07T08:58:27.200013Z confirmed case 11 as turbo-actuator
2027-01-07T08:58:27.214397Z opened case 12: truck T2, codes C0035
2027-01-07T08:58:27.227844Z withdrew case 12
2027-01-07T08:58:27.237853Z opened case 13: truck Bär 2, codes P0299 P0401 U2
2027-01-07T08:58:27.247607Z described fuel-pump
2027-01-07T08:58:27.262471Z opened case 14: truck 0000000000000000000000000000000000000000000000000000000000000000000000
2027-01-07T08:58:27.278619Z withdrew case 14
2027-01-07T08:58:27.293837Z opened case 15: truck 0000000000000000000000000000000000000000000000000000000000000000000000
2027-01-07T08:58:27.314367Z withdrew case 15
2027-01-07T08:58:27.330312Z opened case 16: truck 0000000000000000000000000000000000000000000000000000000000000000000000
2027-01-07T08:58:27.356777Z withdrew case 16
2027-01-07T08:58:27.368963Z opened case 17: truck T3, codes P0299 P0401
2027-01-07T08:58:27.380117Z confirmed case 17 as egr-valve
2027-01-07T08:58:27.392304Z opened case 18: truck T3, codes P0101 U3
2027-01-07T08:58:27.404103Z confirmed case 18 as turbo-actuator
2027-01-07T08:58:27.414870Z opened case 19: truck T3, codes C0035
2027-01-07T08:58:27.426279Z withdrew case 19
2027-01-07T08:58:27.436404Z opened case 20: truck Bär 3, codes P0299 P0401 U3
2027-01-07T08:58:27.450872Z opened case 21: truck 0000000000000000000000000000000000000000000000000000000000000000000000
2027-01-07T08:58:27.469095Z withdrew case 21
2027-01-07T08:58:27.484829Z opened case 22: truck 0000000000000000000000000000000000000000000000000000000000000000000000
2027-01-07T08:58:27.507984Z withdrew case 22
2027-01-07T08:58:27.527192Z opened case 23: truck 0000000000000000000000000000000000000000000000000000000000000000000000
2027-01-07T08:58:27.553227Z withdrew case 23
2027-01-07T08:58:27.564648Z opened case 24: truck T4, codes P0299 P0401
2027-01-07T08:58:27.575613Z confirmed case 24 as egr-valve
2027-01-07T08:58:27.586617Z opened case 25: truck T4, codes P0101 U4
2027-01-07T08:58:27.598226Z confirmed case 25 as turbo-actuator
2027-01-07T08:58:27.609092Z opened case 26: truck T4, codes C0035
2027-01-07T08:58:27.619689Z withdrew case 26
2027-01-07T08:58:27.631024Z opened case 27: truck Bär 4, codes P0299 P0401 U4
2027-01-07T08:58:27.642730Z confirmed case 4 as boost-hose
$ explain 1
case 1: truck T1, codes P0299 P0401
1.  turbo-actuator  96.8%  0.9680907395244303
2.  egr-valve        1.7%  0.017087574810931264
3.  boost-hose       1.5%  0.014821685664638446

turbo-actuator is weighted by the product of:
  9.000000  prior         8 failures, plus 1
  0.802000  P0299 active  lit in 7, unlit in 1
  0.505000  P0401 active  lit in 4, unlit in 4

egr-valve is weighted by the product of:
  19.000000  prior           18 failures, plus 1
   0.752500  P0401 active    lit in 14, unlit in 4
   0.500000  P0404 inactive  lit in 9, unlit in 9
   0.900000  P0217 inactive  lit in 1, unlit in 17
   0.010000  P0299 active    not a code of this part

boost-hose is weighted by the product of:
  13.000000  prior           12 failures, plus 1
   0.858571  P0299 active    lit in 11, unlit in 1
   0.500000  P0101 inactive  lit in 0, unlit in 0
   0.010000  P0401 active    not a code of this part
$ explain 12
case 12: truck T2, codes C0035
1.  right-sensor  50.0%  0.5
2.  left-sensor   50.0%  0.5

right-sensor is weighted by the product of:
  1.000000  prior         0 failures, plus 1
  0.505000  C0035 active  lit in 0, unlit in 0

left-sensor is weighted by the product of:
  1.000000  prior         0 failures, plus 1
  0.505000  C0035 active  lit in 0, unlit in 0
$ explain 27
case 27: truck Bär 4, codes P0299 P0401 U4
1.  turbo-actuator  87.7%  0.8766912244410862
2.  egr-valve       11.9%  0.11923838586121613
3.  boost-hose       0.4%  0.003895184387968609
4.  fuel-pump        0.0%  0.00017520530972925673

turbo-actuator is weighted by the product of:
  13.000000  prior           12 failures, plus 1
   0.575714  P0299 active    lit in 7, unlit in 5
   0.363571  P0401 active    lit in 4, unlit in 8
   0.714286  P0101 inactive  lit in 4, unlit in 8
   0.928571  U1 inactive     lit in 1, unlit in 11
   0.928571  U2 inactive     lit in 1, unlit in 11
   0.928571  U3 inactive     lit in 1, unlit in 11
   0.080714  U4 active       lit in 1, unlit in 11

egr-valve is weighted by the product of:
  23.000000  prior           22 failures, plus 1
   0.793750  P0401 active    lit in 18, unlit in 4
   0.583333  P0404 inactive  lit in 9, unlit in 13
   0.916667  P0217 inactive  lit in 1, unlit in 21
   0.175000  P0299 active    lit in 4, unlit in 18
   0.010000  U4 active       not a code of this part

boost-hose is weighted by the product of:
  13.000000  prior           12 failures, plus 1
   0.858571  P0299 active    lit in 11, unlit in 1
   0.500000  P0101 inactive  lit in 0, unlit in 0
   0.010000  P0401 active    not a code of this part
   0.010000  U4 active       not a code of this part

fuel-pump is weighted by the product of:
  6.000000  prior           5 failures, plus 1
  0.142857  P0087 inactive  lit in 5, unlit in 0
  0.292857  P0299 active    lit in 1, unlit in 4
  0.010000  P0401 active    not a code of this part
  0.010000  U4 active       not a code of this part
$ open --truck no-candidates Z1
case 5: truck no-candidates, codes Z1
no candidate causes
note: no part is known to raise Z1
$ confirm 1 egr-valve
case 1 is confirmed as egr-valve
$ withdraw 1
diagnoser: case 1 is already confirmed as egr-valve
exit code 1
$ describe more
added 1 part, for a total of 8
$ confirm 13 fuel-pump
case 13 is confirmed as fuel-pump
$ open --truck T5 P0299 P0401 U2
case 28: truck T5, codes P0299 P0401 U2
1.  turbo-actuator  78.3%  0.7832184705582036
2.  egr-valve       10.7%  0.10652519792882499
3.  fuel-pump        7.4%  0.0744234804513251
4.  boost-hose       3.6%  0.03583285106164627
$ audit
every ranking and every count was reproduced bit for bit
cases: 10 confirmed, 13 withdrawn, 5 open
