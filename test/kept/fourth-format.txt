$ audit
every ranking and every count was reproduced bit for bit
cases: 4 confirmed, 9 withdrawn, 1 open
$ cases
case  truck    likeliest  codes
   1  earlier  egr-valve  P0299 P0401 P0404
$ open --truck earlier P0299 P0401 P0404
case 1: truck earlier, codes P0299 P0401 P0404
1.  egr-valve       66.1%  0.6609732924467412
2.  turbo-actuator  33.4%  0.3336880730813484
3.  hose-0           0.5%  0.005108839003749024
4.  lift-pump        0.0%  0.0002297954681615367
two parts may have failed: 80.1%
  egr-valve and turbo-actuator: 47.1%
  egr-valve and hose-0: 31.3%
  egr-valve and lift-pump: 1.4%
note: this ranking is out of date. For a new one, withdraw case 1 and open it again
$ explain 10
case 10: truck T2, codes P0101 P0299
1.  hose-2          99.6%  0.9955869027981409
2.  turbo-actuator   0.4%  0.004413097201859151

hose-2 is weighted by the product of:
  14.000000  prior         13 failures, plus 1
   0.868000  P0299 active  lit in 12, unlit in 1
   0.670000  P0101 active  lit in 1, unlit in 0

turbo-actuator is weighted by the product of:
  9.000000  prior           8 failures, plus 1
  0.802000  P0299 active    lit in 7, unlit in 1
  0.500000  P0401 inactive  lit in 4, unlit in 4
  0.010000  P0101 active    not a code of this part
$ confirm 2 egr-vlave lift-pump
case 2 is confirmed as egr-valve and lift-pump
$ rename egr-vlave egr-valve
egr-vlave is now egr-valve
$ rename hose-3 hose-0
hose-3 is now hose-0
$ rename turbo-actuator hose-1
diagnoser: another part has or once had the name hose-1
exit code 1
$ confirm 1 hose-2
diagnoser: hose-2 has been renamed, and is now hose-0
exit code 1
$ confirm 1 hose-0 egr-valve
case 1 is confirmed as egr-valve and hose-0
$ describe more
added 1 part, for a total of 5
$ tables
part            failures  code   lit  unlit
egr-valve             20
                          P0401   15      5
                          P0404   11      9
turbo-actuator         8
                          P0299    7      1
                          P0401    4      4
hose-0                16
                          P0299   15      1
                          P0101    3      1
lift-pump              6                     retired
                          P0087    6      0
                          P0299    1      5
horn                   2
                          B1       0      0
$ audit
every ranking and every count was reproduced bit for bit
cases: 5 confirmed, 9 withdrawn, 0 open
