$ audit
every ranking and every count was reproduced bit for bit
cases: 3 confirmed, 9 withdrawn, 7 open
$ cases
case  truck    likeliest  codes
   1  earlier  egr-valve  P0087 P0401 P0404
   6  wide-1   harness    G1 G10 G11 G12 G13 G14 G15 G16 G17 G18 G19 G2 G20 G21 G22 G23 G24 G25 G26 G27 G28 G29 G3 G30 G
   7  T1       fuel-pump  P0087 P0299 P0404
  12  wide-2   harness    G1 G10 G100 G11 G12 G13 G14 G15 G16 G17 G18 G19 G2 G20 G21 G22 G23 G24 G25 G26 G27 G28 G29 G3 
  13  T2       fuel-pump  P0087 P0299 P0404
  18  wide-3   harness    G1 G10 G100 G101 G102 G103 G104 G105 G106 G107 G108 G109 G11 G110 G111 G112 G113 G114 G115 G11
  19  T3       fuel-pump  P0087 P0299 P0404
$ open --truck earlier P0401 P0404 P0087
case 1: truck earlier, codes P0087 P0401 P0404
1.  egr-valve       99.4%  0.9936849519715897
2.  fuel-pump        0.5%  0.005064037072964383
3.  turbo-actuator   0.1%  0.0012510109554459603
note: this ranking is out of date. For a new one, withdraw case 1 and open it again
$ explain 1
case 1: truck earlier, codes P0087 P0401 P0404
1.  egr-valve       99.4%  0.9936849519715897
2.  fuel-pump        0.5%  0.005064037072964383
3.  turbo-actuator   0.1%  0.0012510109554459603

egr-valve is weighted by the product of:
  19.000000  prior         18 failures, plus 1
   0.752500  P0401 active  lit in 14, unlit in 4
   0.505000  P0404 active  lit in 9, unlit in 9
   0.010000  P0087 active  not a code of this part

fuel-pump is weighted by the product of:
  6.000000  prior           5 failures, plus 1
  0.858571  P0087 active    lit in 5, unlit in 0
  0.714286  P0299 inactive  lit in 1, unlit in 4
  0.010000  P0401 active    not a code of this part
  0.010000  P0404 active    not a code of this part

turbo-actuator is weighted by the product of:
  9.000000  prior           8 failures, plus 1
  0.200000  P0299 inactive  lit in 7, unlit in 1
  0.505000  P0401 active    lit in 4, unlit in 4
  0.010000  P0087 active    not a code of this part
  0.010000  P0404 active    not a code of this part
$ open --truck T3 P0299 P0404 P0087
case 19: truck T3, codes P0087 P0299 P0404
1.  fuel-pump       92.9%  0.9286651837143838
2.  boost-hose       3.4%  0.03435306167398736
3.  turbo-actuator   2.2%  0.02221582995187362
4.  egr-valve        1.5%  0.01476592465975529
two parts may have failed: 46.3%
  egr-valve and fuel-pump: 38.6%
  boost-hose and fuel-pump: 3.2%
  turbo-actuator and fuel-pump: 2.1%
$ explain 19
case 19: truck T3, codes P0087 P0299 P0404
1.  fuel-pump       92.9%  0.9286651837143838
2.  boost-hose       3.4%  0.03435306167398736
3.  turbo-actuator   2.2%  0.02221582995187362
4.  egr-valve        1.5%  0.01476592465975529
two parts may have failed: 46.3%
  egr-valve and fuel-pump: 38.6%
  boost-hose and fuel-pump: 3.2%
  turbo-actuator and fuel-pump: 2.1%

fuel-pump is weighted by the product of:
  6.000000  prior         5 failures, plus 1
  0.858571  P0087 active  lit in 5, unlit in 0
  0.292857  P0299 active  lit in 1, unlit in 4
  0.010000  P0404 active  not a code of this part

boost-hose is weighted by the product of:
  13.000000  prior           12 failures, plus 1
   0.858571  P0299 active    lit in 11, unlit in 1
   0.500000  P0101 inactive  lit in 0, unlit in 0
   0.010000  P0087 active    not a code of this part
   0.010000  P0404 active    not a code of this part

turbo-actuator is weighted by the product of:
  9.000000  prior           8 failures, plus 1
  0.802000  P0299 active    lit in 7, unlit in 1
  0.500000  P0401 inactive  lit in 4, unlit in 4
  0.010000  P0087 active    not a code of this part
  0.010000  P0404 active    not a code of this part

egr-valve is weighted by the product of:
  19.000000  prior           18 failures, plus 1
   0.250000  P0401 inactive  lit in 14, unlit in 4
   0.505000  P0404 active    lit in 9, unlit in 9
   0.010000  P0087 active    not a code of this part
   0.010000  P0299 active    not a code of this part

egr-valve and fuel-pump are weighted by the product of:
  0.367742  prior           18 and 5 failures, each plus 1, over 5 times 62, the sum of the priors
  0.250000  P0401 inactive  egr-valve: lit in 14, unlit in 4; fuel-pump: not a code of this part
  0.505000  P0404 active    egr-valve: lit in 9, unlit in 9; fuel-pump: not a code of this part
  0.858571  P0087 active    egr-valve: not a code of this part; fuel-pump: lit in 5, unlit in 0
  0.292857  P0299 active    egr-valve: not a code of this part; fuel-pump: lit in 1, unlit in 4

boost-hose and fuel-pump are weighted by the product of:
  0.251613  prior           12 and 5 failures, each plus 1, over 5 times 62, the sum of the priors
  0.898980  P0299 active    boost-hose: lit in 11, unlit in 1; fuel-pump: lit in 1, unlit in 4
  0.500000  P0101 inactive  boost-hose: lit in 0, unlit in 0; fuel-pump: not a code of this part
  0.858571  P0087 active    boost-hose: not a code of this part; fuel-pump: lit in 5, unlit in 0
  0.010000  P0404 active    boost-hose: not a code of this part; fuel-pump: not a code of this part

turbo-actuator and fuel-pump are weighted by the product of:
  0.174194  prior           8 and 5 failures, each plus 1, over 5 times 62, the sum of the priors
  0.858571  P0299 active    turbo-actuator: lit in 7, unlit in 1; fuel-pump: lit in 1, unlit in 4
  0.500000  P0401 inactive  turbo-actuator: lit in 4, unlit in 4; fuel-pump: not a code of this part
  0.858571  P0087 active    turbo-actuator: not a code of this part; fuel-pump: lit in 5, unlit in 0
  0.010000  P0404 active    turbo-actuator: not a code of this part; fuel-pump: not a code of this part
$ confirm 5 harness gateway
case 5 is confirmed as harness and gateway
$ confirm 5 harness
diagnoser: case 5 is already confirmed as harness and gateway
exit code 1
$ confirm 1 fuel-pump egr-valve
case 1 is confirmed as egr-valve and fuel-pump
$ describe more
added 1 part, for a total of 7
$ open --truck T4 P0401 P0404 P0087
case 20: truck T4, codes P0087 P0401 P0404
1.  egr-valve       99.3%  0.9932273806227091
2.  fuel-pump        0.6%  0.005655182126461846
3.  turbo-actuator   0.1%  0.0011174372508288987
two parts may have failed: 57.8%
  egr-valve and fuel-pump: 57.5%
  egr-valve and turbo-actuator: 0.3%
  turbo-actuator and fuel-pump: 0.1%
$ audit
every ranking and every count was reproduced bit for bit
cases: 4 confirmed, 9 withdrawn, 7 open
