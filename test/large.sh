#!/bin/sh
# Runs the reports on journals that are far larger than a real one. Each is large in a different
# way, which the comment above it describes.
set -eu

# Saves a report on the latest journal, in a file that's named for the report.
report() { "$PROGRAM" journal "$1" --on 2049-12-31 > "$1"; }

# The classes for each journal that needs no others.
ladder() {
  echo "class Foundation rest-years 3 inspections 1 germination 80% test-months 12"
  echo "class Registered rest-years 2 inspections 1 germination 85% test-months 9"
}

# 50 seasons of 500 fields, which make over 100,000 lots. A finding at the very end lowers the first
# crop, and so all that came from it.
awk 'BEGIN {
  print "class Breeder rest-years 3 inspections 1 germination 70% test-months 24"
  print "class Foundation rest-years 3 inspections 1 germination 80% test-months 12"
  print "class Registered rest-years 2 inspections 1 germination 85% test-months 9"
  print "class Certified rest-years 1 inspections 1 germination 85% test-months 9"
  for (f = 0; f <= 500; f++) print "1999-01-01 field P" f " clear-since 1990-01-01"
  print "1999-01-01 receive B 1kg as Breeder"
  print "1999-04-01 plant F in P500 from B 1kg"
  print "1999-07-01 inspect F pass"
  print "1999-09-01 harvest F 25000kg"
  for (y = 2000; y < 2050; y++) {
    for (f = 0; f < 500; f++) print y "-04-01 plant G" y "." f " in P" f " from F 1kg"
    for (f = 0; f < 500; f++) {
      lot = "G" y "." f
      print y "-09-01 inspect " lot " pass"
      print y "-09-01 harvest " lot " 30kg"
      print y "-09-01 split " lot " into " lot "a 10kg " lot "b 10kg"
      print y "-09-01 blend " lot "m from " lot "a 10kg " lot "b 1g"
      print y "-09-01 test " lot "m 90%"
    }
  }
  print "2049-10-01 inspect F as Registered"
}' > journal

report lots
[ "$(grep -c '^G.* Certified ' lots)" = 100000 ]
grep -q '^in stock  *750000.000 kg$' lots

report saleable
[ "$(grep -c '^G' saleable)" = 500 ]

report retest
[ "$(grep -c '^G' retest)" = 74500 ]

report plantable
grep -qx 'Nothing would produce certified seed.' plantable

report downgrades
[ "$(grep -c '^G.*it comes from F, which was lowered by an inspection$' downgrades)" = 100000 ]

# A bulk of 2,000 rows, all below its first ingredient. The report has a short line for each.
awk 'BEGIN {
  print "class Breeder rest-years 3 inspections 1 germination 70% test-months 24"
  print "class Foundation rest-years 3 inspections 1 germination 80% test-months 12"
  print "2000-01-01 receive B 1kg as Breeder"
  for (row = 0; row < 2000; row++) print "2000-01-01 receive R" row " 1kg as Foundation"
  printf "2000-01-01 blend M from B 1kg"
  for (row = 0; row < 2000; row++) printf " R" row " 1kg"
  print ""
}' > journal

report downgrades
[ "$(grep -c '^M .*blended with R' downgrades)" = 2000 ]
[ "$(wc -c < downgrades)" -lt 200000 ]

# A chain of 100,000 pieces, each split from the last and given a test that's older than its line.
# A finding on the received lot lowers them all, and one on the last piece lowers that further.
{ ladder; awk 'BEGIN {
  print "2049-10-01 receive S0 100001g as Foundation"
  for (n = 1; n <= 100000; n++) {
    print "2049-10-01 split S" n - 1 " into S" n " " 100001 - n "g"
    print "2049-10-01 inspect S" n " as Foundation"
    print "2049-10-01 test S" n " 90% made 2049-04-01"
  }
  print "2049-10-02 inspect S0 as Registered"
  print "2049-10-02 inspect S100000 fail"
}'; } > journal

report saleable
[ "$(grep -c ' Registered .* 90% on 2049-04-01  2050-01-01$' saleable)" = 99999 ]

report downgrades
[ "$(grep -c 'it comes from S0, which was lowered by an inspection$' downgrades)" = 100000 ]
grep -q '^S100000  Registered to uncertified: lowered by an inspection$' downgrades

# 100,000 sales of one lot, each to its own buyer and each with a test. Half are then given notice.
{ ladder; awk 'BEGIN {
  print "2049-10-01 receive A 100000g as Foundation"
  for (n = 1; n <= 100000; n++) {
    print "2049-10-01 test A 90%"
    print "2049-10-01 sell A 1g to B" n
  }
  print "2049-10-02 inspect A as Registered"
  for (n = 1; n <= 100000; n += 2) print "2049-10-03 notice A to B" n
}'; } > journal

report recall
[ "$(wc -l < recall)" -eq 50002 ]
[ "$(grep -c ' B[0-9]*[02468] .* Foundation  relabel as Registered$' recall)" = 50000 ]

# A sale from each of a chain of 100,000 pieces. One late result reaches them all.
{ ladder; awk 'BEGIN {
  print "2049-10-01 receive S0 100001g as Foundation"
  print "2049-10-01 test S0 90% made 2049-09-01"
  for (n = 1; n <= 100000; n++) {
    print "2049-10-01 split S" n - 1 " into S" n " " 100001 - n "g"
    print "2049-10-01 sell S" n " 1g to Coop"
  }
  print "2049-10-02 test S0 60% made 2049-09-30"
}'; } > journal

report recall
[ "$(grep -c ' withdraw: tested 60% on 2049-09-30$' recall)" = 100000 ]

# 50,000 lots, each sold with its bag, then withdrawn by a late result, noticed and released.
{ ladder; awk 'BEGIN {
  for (n = 1; n <= 50000; n++) {
    print "2049-10-01 receive L" n " 2g as Foundation"
    print "2049-10-01 test L" n " 90% made 2049-09-01"
    print "2049-10-01 split L" n " into Bag" n " 1g"
    print "2049-10-01 sell L" n " 1g to Coop"
    print "2049-10-01 sell Bag" n " 1g"
  }
  for (n = 1; n <= 50000; n++) {
    print "2049-10-02 test L" n " 60% made 2049-09-29"
    print "2049-10-02 notice Bag" n
    print "2049-10-02 test L" n " 95% made 2049-09-30"
  }
}'; } > journal

report recall
[ "$(wc -l < recall)" -eq 50002 ]
[ "$(grep -c ' -  *Bag.* release as Foundation$' recall)" = 50000 ]

# One buyer takes a lot in 100,000 sales, and sends each of them back.
{ ladder; awk 'BEGIN {
  print "2049-10-01 receive A 100000g as Foundation"
  print "2049-10-01 test A 90%"
  for (n = 1; n <= 100000; n++) print "2049-10-01 sell A 1g to Coop"
  for (n = 1; n <= 100000; n++) print "2049-10-02 return A 1g from Coop into R" n
}'; } > journal

report lots
grep -q '^returned  *100.000 kg$' lots

report retest
[ "$(grep -c "^R.* it hasn't been tested$" retest)" = 100000 ]

# One bag goes out and comes back 100,000 times. A finding on its first lot reaches every sale.
{ ladder; awk 'BEGIN {
  print "2049-10-01 receive R0 1kg as Foundation"
  for (n = 1; n <= 100000; n++) {
    print "2049-10-01 test R" n - 1 " 90%"
    print "2049-10-01 sell R" n - 1 " 1kg"
    print "2049-10-01 return R" n - 1 " 1kg into R" n
  }
  print "2049-10-02 inspect R0 as Registered"
}'; } > journal

report recall
[ "$(grep -c ' Foundation  relabel as Registered$' recall)" = 100000 ]

report downgrades
[ "$(grep -c 'it comes from R0, which was lowered by an inspection$' downgrades)" = 100000 ]

# One crop is inspected twice on each of 100,000 days, which is one day short for Foundation. Its
# harvest is then split into 100,000 bags, which have its test and inherit its downgrade.
awk 'BEGIN {
  print "class Breeder rest-years 3 inspections 1 germination 70% test-months 24"
  print "class Foundation rest-years 3 inspections 100001 germination 80% test-months 12"
  print "class Registered rest-years 2 inspections 100000 germination 85% test-months 9"
  print "class Certified rest-years 1 inspections 1 germination 85% test-months 9"
  print "1600-01-01 field North clear-since 1590-01-01"
  print "1600-01-01 receive B 1kg as Breeder"
  print "1600-01-01 plant G in North from B 1kg"
  for (n = 0; n < 200000; n++) {
    day = int(n / 2)
    printf "%d-%02d-%02d inspect G pass\n", 1600 + int(day / 300), 1 + int(day % 300 / 25), 1 + day % 25
  }
  print "2049-10-01 harvest G 100kg"
  print "2049-10-01 test G 0%"
  printf "2049-10-01 split G into"
  for (n = 1; n <= 100000; n++) printf " Bag#" n " 1g"
  print " # all of it"
}' > journal

report plantable
[ "$(grep -c '^Bag#.* Registered .* Certified  0% on 2049-10-01$' plantable)" = 100000 ]

report downgrades
[ "$(grep -c 'it comes from G, which was harvested with too few inspections$' downgrades)" = 100000 ]
