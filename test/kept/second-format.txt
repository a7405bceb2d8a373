$ audit
every ranking and every count was reproduced bit for bit
cases: 11 confirmed, 20 withdrawn, 7 open
$ tables
part                    failures  code               lit            unlit
egr-valve                     23
                                  P0401               19                4
                                  P0404                9               14
                                  P0217                1               22
                                  P0299                5               18  learned
turbo-actuator                13
                                  P0299                7                6
                                  P0401                4                9
                                  P0101                5                8  learned
                                  U1                   1               12  learned
                                  U2                   1               12  learned
                                  U3                   1               12  learned
                                  U4                   1               12  learned
                                  U5                   1               12  learned
boost-hose                    13                                           retired
                                  P0299               12                1
                                  P0101                0                1
                                  P0401                1               12  learned
                                  U1                   1               12  learned
right-sensor                   0
                                  C0035                0                0
left-sensor                    0
                                  C0035                0                0
kühler          1000000000000000                                           retired
                                  P0217  333333333333333  666666666666667
fuel-pump                      5
                                  P0087                5                0
                                  P0299                1                4
$ cases
case  truck          likeliest       codes
   5  no-candidates  -               Z1
   6  underflow      turbo-actuator  P0299 P0401 X1 X10 X100 X101 X102 X103 X104 X105 X106 X107 X108 X109 X11 X110 X111 
  13  Bär 2          turbo-actuator  P0299 P0401 U2
  20  Bär 3          turbo-actuator  P0299 P0401 U3
  27  Bär 4          turbo-actuator  P0299 P0401 U4
  37  Bär 5          turbo-actuator  P0299 P0401 U5
  38  last           egr-valve       P0299 P0401
$ explain 4
case 4: truck Bär 1, codes P0299 P0401 U1
1.  turbo-actuator  98.5%  0.984844864685775
2.  egr-valve        1.3%  0.013354732816869065
3.  boost-hose       0.2%  0.0018004024973557724

turbo-actuator is weighted by the product of:
  10.000000  prior           9 failures, plus 1
   0.730000  P0299 active    lit in 7, unlit in 2
   0.460000  P0401 active    lit in 4, unlit in 5
   0.909091  P0101 inactive  lit in 1, unlit in 8
   0.100000  U1 active       lit in 1, unlit in 8

egr-valve is weighted by the product of:
  20.000000  prior           19 failures, plus 1
   0.764286  P0401 active    lit in 15, unlit in 4
   0.523810  P0404 inactive  lit in 9, unlit in 10
   0.904762  P0217 inactive  lit in 1, unlit in 18
   0.057143  P0299 active    lit in 1, unlit in 18
   0.010000  U1 active       not a code of this part

boost-hose is weighted by the product of:
  13.000000  prior           12 failures, plus 1
   0.858571  P0299 active    lit in 11, unlit in 1
   0.500000  P0101 inactive  lit in 0, unlit in 0
   0.010000  P0401 active    not a code of this part
   0.010000  U1 active       not a code of this part
$ open --truck last P0299 P0401
case 38: truck last, codes P0299 P0401
1.  egr-valve       64.6%  0.6458821743871456
2.  turbo-actuator  35.3%  0.35338420030055434
3.  fuel-pump        0.1%  0.000733625312300064
$ retire boost-hose
boost-hose is retired
$ confirm 4 boost-hose
case 4 is confirmed as boost-hose
$ confirm 5 kühler
diagnoser: kühler is retired, so no repair can be counted for it
exit code 1
$ describe more
added 1 part, for a total of 8
$ open --truck T6 P0299 P0217
case 39: truck T6, codes P0217 P0299
1.  egr-valve       67.1%  0.6708352650810708
2.  turbo-actuator  29.8%  0.29765068350337537
3.  fuel-pump        3.2%  0.03151405141555387
$ audit
every ranking and every count was reproduced bit for bit
cases: 11 confirmed, 20 withdrawn, 8 open
