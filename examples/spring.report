Customs report for 2027-03-16

Open obligations
! JP since 2027-03-09 on carnet GB-27, leave by 2027-03-19: leaves too late, on 2027-03-20
    harp, piccolo, timpani
! EU since 2027-03-01 on carnet GB-27, leave by 2027-03-31: no exit stamp, but seen in JP on 2027-03-09
    piccolo
  US since 2027-03-15 on carnet GB-27, leave by 2027-03-31: leaves on 2027-03-27
    cello, cello case

Missing stamps
! Exit from EU, before being seen in JP on 2027-03-09
    piccolo

Itinerary
  2027-03-20 JP to US on carnet GB-27: allowed
  2027-03-27 US to CA on carnet GB-27: allowed
! 2027-04-02 CA to GB on carnet GB-27: REFUSED, as the carnet will have expired
! Ends in CA, on carnet GB-27, which expires on 2027-03-31
    harp, piccolo, timpani, cello, cello case

Forms
! GB-27 import: 1 unused, 2 needed, so 1 short from 2027-03-27
  GB-27 reexport: 3 unused, 2 needed
  GB-27 reimport: 1 unused, 0 needed

Lines marked ! need attention.
