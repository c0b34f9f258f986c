// What the command prints for `extended` lines.
import server/scenarios { CommandResult }
import ./command { carnet_a, expect_on }

const in_tokyo = carnet_a + """
  items A: cello, harp, timpani
  forms 2027-03-01 A: export 1, import 1, reexport 1, reimport 1
  exit 2027-03-08 A GB: all
  entry 2027-03-09 A JP until 2027-03-19: all

  """

test "freight that's held by a typhoon is all clear once it's extended" with scenarios {
  lines = """
    extended 2027-03-17 A JP until 2027-03-24 ref E-4: all
    plan 2027-03-24 A JP to GB: all
    """

  printed = """
    Customs report for 2027-03-20

    Open obligations
      JP since 2027-03-09 on carnet A, leave by 2027-03-24: leaves on 2027-03-24
        cello, harp, timpani

    Settlements
      2027-03-17 JP on carnet A, ref E-4: extended to 2027-03-24
        cello, harp, timpani

    Itinerary
      2027-03-24 JP to GB on carnet A: allowed

    Forms
      A reexport: 1 unused, 1 needed
      A reimport: 1 unused, 1 needed

    All clear.

    """

  expect_on("2027-03-20", in_tokyo + lines, CommandResult { stdout: printed })
}

test "an extension counts for its own items, and not before its day" with scenarios {
  lines = """
    extended 2027-03-21 A JP until 2027-03-24 ref E-4: harp, cello
    extended 2027-03-22 A JP until 2027-03-24 ref E-5: timpani
    plan 2027-03-23 A JP to GB: all
    """

  printed = """
    Customs report for 2027-03-21

    Open obligations
    ! JP since 2027-03-09 on carnet A, OVERDUE since 2027-03-19: leaves too late, on 2027-03-23
        timpani
      JP since 2027-03-09 on carnet A, leave by 2027-03-24: leaves on 2027-03-23
        cello, harp

    Settlements
      2027-03-21 JP on carnet A, ref E-4: extended to 2027-03-24
        harp, cello
    ! 2027-03-22 JP on carnet A, ref E-5: dated after today, and isn't used
        timpani

    Itinerary
      2027-03-23 JP to GB on carnet A: allowed

    Forms
      A reexport: 1 unused, 1 needed
      A reimport: 1 unused, 1 needed

    Lines marked ! need attention.

    """

  expect_on("2027-03-21", in_tokyo + lines, CommandResult { exit_code: 1, stdout: printed })
}

test "late exits, and what there is to clear, go by the extension" with scenarios {
  lines = """
    extended 2027-03-17 A JP until 2027-03-24 ref E-4: cello
    extended 2027-03-17 A JP until 2027-03-23 ref E-5: all except cello
    exit 2027-03-24 A JP: all
    entry 2027-03-24 A GB: all
    cleared 2027-04-01 A JP ref C-1: cello, harp
    """

  printed = """
    Customs report for 2027-04-02

    Late exits
    ! Exit from JP on 2027-03-24, after the deadline of 2027-03-23
        timpani

    Settlements
      2027-03-17 JP on carnet A, ref E-4: extended to 2027-03-24
        cello
      2027-03-17 JP on carnet A, ref E-5: extended to 2027-03-23
        harp, timpani
      2027-04-01 JP on carnet A, ref C-1: cleared
        harp
    ! 2027-04-01 JP on carnet A, ref C-1: nothing to settle
        cello

    Lines marked ! need attention.

    """

  expect_on("2027-04-02", in_tokyo + lines, CommandResult { exit_code: 1, stdout: printed })
}

test "the extension with the later date counts, even if it gives less time" with scenarios {
  tour = carnet_a + """
    items A: cello, harp, timpani
    forms 2027-03-01 A: export 1, import 1, reexport 1, reimport 1
    exit 2027-03-08 A GB: all
    entry 2027-03-09 A JP: all
    extended 2027-03-20 A JP until 2027-03-20 ref E-5: harp
    extended 2027-03-17 A JP until 2027-03-30 ref E-4: all
    plan 2027-03-25 A JP to GB: all
    """

  printed = """
    Customs report for 2027-03-20

    Open obligations
    ! JP since 2027-03-09 on carnet A, leave by 2027-03-20: leaves too late, on 2027-03-25
        harp
      JP since 2027-03-09 on carnet A, leave by 2027-03-30: leaves on 2027-03-25
        cello, timpani

    Settlements
      2027-03-17 JP on carnet A, ref E-4: extended to 2027-03-30
        cello, harp, timpani
      2027-03-20 JP on carnet A, ref E-5: extended to 2027-03-20
        harp

    Itinerary
      2027-03-25 JP to GB on carnet A: allowed

    Forms
      A reexport: 1 unused, 1 needed
      A reimport: 1 unused, 1 needed

    Lines marked ! need attention.

    """

  expect_on("2027-03-20", tour, CommandResult { exit_code: 1, stdout: printed })
}

test "there's nothing to extend for an item that's lost, gone or at home" with scenarios {
  lines = """
    writeoff 2027-03-15 A JP ref D-9: cello
    exit 2027-03-20 A JP: harp
    extended 2027-03-20 A JP until 2027-03-24 ref E-4: cello, harp
    entry 2027-03-20 A GB: harp, timpani
    extended 2027-03-21 A JP until 2027-03-24 ref E-5: timpani
    extended 2027-03-21 A GB until 2027-03-24 ref E-6: harp
    """

  printed = """
    Customs report for 2027-03-22

    Open obligations
    ! JP since 2027-03-09 on carnet A, OVERDUE since 2027-03-19: no exit stamp, but seen in GB on 2027-03-20
        timpani

    Missing stamps
    ! Exit from JP, before being seen in GB on 2027-03-20
        timpani

    Late exits
    ! Exit from JP on 2027-03-20, after the deadline of 2027-03-19
        harp

    Settlements
      2027-03-15 JP on carnet A, ref D-9: written off
        cello
    ! 2027-03-20 JP on carnet A, ref E-4: nothing to extend
        cello, harp
    ! 2027-03-21 JP on carnet A, ref E-5: nothing to extend
        timpani
    ! 2027-03-21 GB on carnet A, ref E-6: nothing to extend
        harp

    Lines marked ! need attention.

    """

  expect_on("2027-03-22", in_tokyo + lines, CommandResult { exit_code: 1, stdout: printed })
}

test "an extension reaches neither a later visit nor another carnet" with scenarios {
  tour = carnet_a + """
    items A: cello, harp, timpani
    forms 2027-03-01 A: export 1, import 3, reexport 3, reimport 1
    exit 2027-03-08 A GB: all
    entry 2027-03-09 A JP until 2027-03-19: all
    carnet B home GB expires 2028-03-31 replaces A
    items B: harp
    extended 2027-03-17 A JP until 2027-04-30 ref E-4: all
    exit 2027-03-22 A JP: all
    entry 2027-03-22 A KR: all
    exit 2027-03-25 A KR: all
    entry 2027-03-25 A JP until 2027-03-28: all
    extended 2027-03-26 B JP until 2027-04-30 ref E-5: harp
    plan 2027-03-30 A JP to GB: all
    """

  printed = """
    Customs report for 2027-03-27

    Open obligations
    ! JP since 2027-03-25 on carnet A, leave by 2027-03-28: leaves too late, on 2027-03-30
        cello, harp, timpani

    Settlements
      2027-03-17 JP on carnet A, ref E-4: extended to 2027-04-30
        cello, harp, timpani
    ! 2027-03-26 JP on carnet B, ref E-5: nothing to extend
        harp

    Itinerary
      2027-03-30 JP to GB on carnet A: allowed

    Forms
      A reexport: 1 unused, 1 needed
      A reimport: 1 unused, 1 needed

    Lines marked ! need attention.

    """

  expect_on("2027-03-27", tour, CommandResult { exit_code: 1, stdout: printed })
}

test "an extension that runs past its carnet says when that expires" with scenarios {
  tour = """
    carnet A home GB expires 2027-03-22
    items A: cello, harp
    forms 2027-03-01 A: export 1, import 1, reexport 1, reimport 1
    exit 2027-03-08 A GB: all
    entry 2027-03-09 A JP until 2027-03-19: all
    extended 2027-03-16 A JP until 2027-03-22 ref E-3: all
    extended 2027-03-17 A JP until 2027-03-30 ref E-4: all
    plan 2027-03-22 A JP to GB: all
    """

  printed = """
    Customs report for 2027-03-20

    Open obligations
      JP since 2027-03-09 on carnet A, leave by 2027-03-22: leaves on 2027-03-22
        cello, harp

    Settlements
      2027-03-16 JP on carnet A, ref E-3: extended to 2027-03-22
        cello, harp
      2027-03-17 JP on carnet A, ref E-4: extended to 2027-03-30, but the carnet expires on 2027-03-22
        cello, harp

    Itinerary
      2027-03-22 JP to GB on carnet A: allowed

    Forms
      A reexport: 1 unused, 1 needed
      A reimport: 1 unused, 1 needed

    All clear.

    """

  expect_on("2027-03-20", tour, CommandResult { stdout: printed })
}

test "an extension to a day before its own is refused" with scenarios {
  line = "extended 2027-03-17 A JP until 2027-03-16 ref E-4: all"
  refusal = "customs: line 6: the last day for leaving is before the extension\n"
  expect_on("2027-03-20", in_tokyo + line, CommandResult { exit_code: 2, stderr: refusal })
}

test "an extension without a last day is refused" with scenarios {
  line = "extended 2027-03-17 A JP ref E-4: all"
  refusal = "customs: line 6: expected extended DATE CARNET COUNTRY until DATE ref REF: ITEMS\n"
  expect_on("2027-03-20", in_tokyo + line, CommandResult { exit_code: 2, stderr: refusal })
}
