#!/bin/sh
# Runs the built command on a tour far larger than any orchestra's, and without --today.
set -e

# 1,000 items make 2,000 planned crossings, one a day. One item is left off one exit, and has a side
# trip that nobody had stamped.
python3 - > large.tour <<'END'
import datetime

route = ["GB", "EU", "JP", "US"]
print("carnet A home GB expires 2099-12-31")
print("items A: " + ", ".join(f"case {n}" for n in range(1000)))
for n in range(2000):
    day = datetime.date(2020, 1, 1) + datetime.timedelta(days=n)
    print(f"plan {day} A {route[n % 4]} to {route[(n + 1) % 4]}: all")
    print(f"exit {day} A {route[n % 4]}: " + ("all except case 7" if n == 2 else "all"))
    print(f"entry {day} A {route[(n + 1) % 4]}: all")
print("plan 2024-06-01 A EU to CH: case 7")
END

cat > expected <<'END'
Customs report for 2027-01-01

Open obligations
! JP since 2020-01-02 on carnet A, leave by 2099-12-31: no exit stamp, but seen in US on 2020-01-03
    case 7

Missing stamps
! Exit from JP, before being seen in US on 2020-01-03
    case 7

Itinerary
! 2024-06-01 EU to CH on carnet A: its day has passed, with no entry stamp
    case 7

Lines marked ! need attention.
END

code=0
"$PROGRAM" large.tour --today 2027-01-01 > report || code=$?
test "$code" = 1
diff expected report

# Each of 2,000 exits is missing, and is settled for all 1,000 items, in one way or the other.
awk '$1 == "exit" { place = $2 " A " substr($4, 1, 2); n += 1 }
  $1 == "exit" && n % 2 == 0 { print "writeoff " place " ref D-" n ": all" }
  $1 != "exit" && $6 != "CH:" { print }
  $1 == "entry" && n % 2 == 1 { print "cleared " place " ref C-" n ": all" }' large.tour > settled.tour

"$PROGRAM" settled.tour --today 2027-01-01 > report
test "$(grep -c ': cleared$' report)" = 1000
test "$(grep -c ': written off$' report)" = 1000
test "$(tail -n 1 report)" = "All clear."

# Each of 1,500 visits abroad would end a day late, but is extended for all 1,000 items.
awk '$1 == "entry" && $4 != "GB:" { place = "A " substr($4, 1, 2); $0 = "entry " $2 " " place " until " $2 ": all" }
  $1 == "exit" && $4 != "GB:" { print "extended " $2 " " place " until " $2 " ref E-" NR ": all" }
  $6 != "CH:" { sub(/ except.*/, ""); print }' large.tour > extended.tour

"$PROGRAM" extended.tour --today 2027-01-01 > report
test "$(grep -c ': extended to ' report)" = 1500
test "$(tail -n 1 report)" = "All clear."

# All 1,000 items make 1,000 day trips from home, and none is stamped.
awk '$1 == "carnet" || $1 == "items" { print }
  $1 == "entry" && ++n <= 1000 { print "plan " $2 " A GB to EU: all\nplan " $2 " A EU to GB: all" }' large.tour > trips.tour

code=0
"$PROGRAM" trips.tour --today 2027-01-01 > report || code=$?
test "$code" = 1
test "$(grep -c 'EU to GB on carnet A: its day has passed' report)" = 1000

# These zones are a day apart. The date is read twice, in case midnight passes in between.
for zone in EAST-12 WEST+12; do
  before=$(TZ=$zone date +%F)
  heading=$(TZ=$zone "$PROGRAM" - < /dev/null | sed -n 1p)
  after=$(TZ=$zone date +%F)
  test "$heading" = "Customs report for $before" || test "$heading" = "Customs report for $after"
done
