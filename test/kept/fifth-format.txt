$ history
2027-01-07T17:02:15.734481Z described kühler pump öl fan
2027-01-07T17:02:15.737533Z described kühler
2027-01-07T17:02:15.741756Z renamed öl to Öl
2027-01-07T17:02:15.745373Z renamed fan to öl
2027-01-07T17:02:15.748341Z opened case 1: truck T1, codes P1
2027-01-07T17:02:15.751433Z opened case 2: truck T2, codes P1
2027-01-07T17:02:15.754748Z opened case 3: truck T3, codes P1
2027-01-07T17:02:15.758070Z opened case 4: truck T4, codes P1
2027-01-07T17:02:15.761128Z confirmed case 1 as kühler
$ audit
every ranking and every count was reproduced bit for bit
cases: 1 confirmed, 0 withdrawn, 3 open
$ describe second
diagnoser: second:3: ABS needs both a letter and a digit to be a code. If it is one, write ABS=?
exit code 2
$ describe rewritten
added 0 parts, for a total of 5
$ describe shouted
added 0 parts, for a total of 5
$ confirm 1 kühler
case 1 is confirmed as kühler
$ confirm 1 kühler
diagnoser: case 1 is already confirmed as kühler
exit code 1
$ confirm 2 KÜHLER
diagnoser: kÜhler could be more than one part, so copy its name from tables
exit code 1
$ confirm 2 kühler kühler
case 2 is confirmed as kühler and kühler
$ rename kühler kühler
diagnoser: another part has or once had the name kühler
exit code 1
$ rename pump KÜHLER
diagnoser: another part has or once had the name kühler
exit code 1
$ rename fan öl
fan is now öl
$ confirm 3 öl
case 3 is confirmed as Öl
$ retire öl
öl is retired
$ rename kühler cooler
kühler is now cooler
$ rename cooler kühler
diagnoser: another part has or once had the name kühler
exit code 1
$ confirm 4 kühler
diagnoser: kühler has been renamed, and is now cooler
exit code 1
$ confirm 4 KÜHLER
case 4 is confirmed as kühler
$ rename kühler radiator
kühler is now radiator
$ describe rewritten
added 0 parts, for a total of 5
$ tables
part      failures  code  lit  unlit
radiator         7
                    P1      6      1
pump             8
                    P1      6      2
                    ABS     0      0
                    //      0      0
                    OLD     0      0
Öl               3
                    P2      1      2
                    P1      1      2  learned
öl               1                    retired
                    P2      1      0
cooler           9
                    P1      4      5
$ audit
every ranking and every count was reproduced bit for bit
cases: 4 confirmed, 0 withdrawn, 0 open
