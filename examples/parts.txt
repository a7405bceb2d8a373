# A part, how often it has failed, and the codes that it can raise.
# CODE=N says that the code was lit in N of those failures. If nobody knows, write CODE=?,
# or just CODE if it has both a letter and a digit.
egr-valve       18  P0401=14 P0404=9
turbo-actuator   8  P0299=7 P0401=4
boost-hose      12  P0299=11 P0101
fuel-pump        5  P0087=5
