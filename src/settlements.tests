// What the command prints for `cleared` and `writeoff` lines.
import server/scenarios { CommandResult, run_command }
import ./command { carnet_a, expect_on, with_tool }

test "settling a missing exit, a late exit and a theft brings back \"All clear\"" with scenarios {
  tour = carnet_a + """
    items A: cello, harp, piccolo, violin, timpani
    forms 2027-03-01 A: export 1, import 3, reexport 3, reimport 1
    plan 2027-03-01 A GB to EU: all
    plan 2027-03-08 A EU to JP: all
    plan 2027-03-20 A JP to US: all
    plan 2027-03-30 A US to GB: all
    exit 2027-03-01 A GB: all
    entry 2027-03-01 A EU: all
    exit 2027-03-08 A EU: all except piccolo
    entry 2027-03-09 A JP until 2027-03-19: all
    # The violin was stolen in Tokyo, and the rest left a day late.
    exit 2027-03-20 A JP: all except violin
    entry 2027-03-20 A US: all except violin
    exit 2027-03-30 A US: all except violin
    entry 2027-03-30 A GB: all except violin
    writeoff 2027-04-15 A JP ref D-9: violin
    cleared 2027-04-15 A JP ref J-4: all except violin
    cleared 2027-04-06 A EU ref C-17: piccolo
    """

  printed = """
    Customs report for 2027-04-20

    Settlements
      2027-04-06 EU on carnet A, ref C-17: cleared
        piccolo
      2027-04-15 JP on carnet A, ref D-9: written off
        violin
      2027-04-15 JP on carnet A, ref J-4: cleared
        cello, harp, piccolo, timpani

    All clear.

    """

  expect_on("2027-04-20", tour, CommandResult { stdout: printed })
}

test "one clearance settles one visit, and one that's dated after today settles none"
    with scenarios {
  tour = carnet_a + """
    items A: cello, harp
    forms 2027-03-01 A: export 1, import 5, reexport 5, reimport 1
    exit 2027-03-01 A GB: all
    entry 2027-03-01 A EU: all
    exit 2027-03-03 A EU: harp
    entry 2027-03-03 A CH: all
    exit 2027-03-05 A CH: all
    entry 2027-03-05 A EU: all
    exit 2027-03-07 A EU: harp
    entry 2027-03-07 A NO: all
    exit 2027-03-09 A NO: all
    entry 2027-03-09 A EU: all
    cleared 2027-03-10 A EU ref C-1: harp, cello
    cleared 2027-03-12 A EU ref C-2: cello
    plan 2027-03-20 A EU to GB: all
    """

  printed = """
    Customs report for 2027-03-11

    Open obligations
    ! EU since 2027-03-05 on carnet A, leave by 2027-12-31: no exit stamp, but seen in NO on 2027-03-07
        cello
      EU since 2027-03-09 on carnet A, leave by 2027-12-31: leaves on 2027-03-20
        cello, harp

    Missing stamps
    ! Exit from EU, before being seen in NO on 2027-03-07
        cello

    Settlements
      2027-03-10 EU on carnet A, ref C-1: cleared
        cello
    ! 2027-03-10 EU on carnet A, ref C-1: nothing to settle
        harp
    ! 2027-03-12 EU on carnet A, ref C-2: dated after today, and isn't used
        cello

    Itinerary
      2027-03-20 EU to GB on carnet A: allowed

    Forms
      A reexport: 1 unused, 1 needed
      A reimport: 1 unused, 1 needed

    Lines marked ! need attention.

    """

  expect_on("2027-03-11", tour, CommandResult { exit_code: 1, stdout: printed })
}

test "an exit after a clearance lacks its entry" with scenarios {
  tour = carnet_a + """
    items A: piccolo
    forms 2027-03-01 A: export 1, import 2, reexport 2, reimport 1
    exit 2027-03-01 A GB: all
    entry 2027-03-01 A EU: all
    entry 2027-03-05 A CH: all
    cleared 2027-03-06 A EU ref C-17: piccolo
    exit 2027-03-08 A CH: all
    exit 2027-03-12 A EU: all
    entry 2027-03-12 A GB: all
    """

  printed = """
    Customs report for 2027-03-15

    Missing stamps
    ! Entry to EU, before the exit on 2027-03-12
        piccolo

    Settlements
      2027-03-06 EU on carnet A, ref C-17: cleared
        piccolo

    Lines marked ! need attention.

    """

  expect_on("2027-03-15", tour, CommandResult { exit_code: 1, stdout: printed })
}

test "a crossing that lists only what's written off has nothing to carry" with scenarios {
  tour = carnet_a + """
    items A: cello, harp, celesta
    forms 2027-03-01 A: export 1, import 1, reexport 1, reimport 1
    exit 2027-03-01 A GB: all
    entry 2027-03-01 A JP: all
    writeoff 2027-03-08 A JP ref D-9: celesta, harp
    plan 2027-03-12 A JP to US: harp
    plan 2027-03-20 A JP to GB: all
    """

  printed = """
    Customs report for 2027-03-10

    Open obligations
      JP since 2027-03-01 on carnet A, leave by 2027-12-31: leaves on 2027-03-20
        cello

    Settlements
      2027-03-08 JP on carnet A, ref D-9: written off
        celesta, harp

    Itinerary
      2027-03-12 JP to US on carnet A: nothing to carry
      2027-03-20 JP to GB on carnet A: allowed

    Forms
      A reexport: 1 unused, 1 needed
      A reimport: 1 unused, 1 needed

    All clear.

    """

  expect_on("2027-03-10", tour, CommandResult { stdout: printed })
}

test "a write-off leaves a late exit, and finds nothing where the item has moved on"
    with scenarios {
  tour = carnet_a + """
    items A: cello, harp, trunk
    forms 2027-03-01 A: export 1, import 1, reexport 1, reimport 1
    plan 2027-03-10 A JP to GB: all
    exit 2027-03-01 A GB: all
    entry 2027-03-01 A JP until 2027-03-09: all
    exit 2027-03-10 A JP: all except harp
    entry 2027-03-10 A GB: all except trunk
    cleared 2027-03-15 A JP ref J-4: cello
    writeoff 2027-03-16 A JP ref L-2: harp, trunk
    """

  printed = """
    Customs report for 2027-03-20

    Open obligations
    ! JP since 2027-03-01 on carnet A, OVERDUE since 2027-03-09: no exit stamp, but seen in GB on 2027-03-10
        harp

    Missing stamps
    ! Exit from JP, before being seen in GB on 2027-03-10
        harp

    Late exits
    ! Exit from JP on 2027-03-10, after the deadline of 2027-03-09
        trunk

    Settlements
      2027-03-15 JP on carnet A, ref J-4: cleared
        cello
      2027-03-16 JP on carnet A, ref L-2: written off
        trunk
    ! 2027-03-16 JP on carnet A, ref L-2: nothing to settle
        harp

    Lines marked ! need attention.

    """

  expect_on("2027-03-20", tour, CommandResult { exit_code: 1, stdout: printed })
}

test "a violin that's found is back on the tour" with scenarios {
  tour = carnet_a + """
    items A: cello, violin
    forms 2027-03-01 A: export 1, import 4, reexport 3, reimport 1
    plan 2027-03-08 A JP to US: all
    plan 2027-03-12 A US to CA: all
    plan 2027-03-25 A CA to GB: cello
    exit 2027-03-01 A GB: all
    entry 2027-03-01 A JP: all
    writeoff 2027-03-06 A JP ref D-9: violin
    exit 2027-03-08 A JP: cello
    entry 2027-03-08 A US: cello
    exit 2027-03-12 A US: cello
    entry 2027-03-12 A CA: cello
    # The police found the violin, and it was sent on.
    entry 2027-03-18 A CA: violin
    """

  printed = """
    Customs report for 2027-03-20

    Open obligations
      CA since 2027-03-12 on carnet A, leave by 2027-12-31: leaves on 2027-03-25
        cello
    ! CA since 2027-03-18 on carnet A, leave by 2027-12-31: no way out is planned
        violin

    Settlements
      2027-03-06 JP on carnet A, ref D-9: written off
        violin

    Itinerary
      2027-03-25 CA to GB on carnet A: allowed

    Forms
      A reexport: 1 unused, 1 needed
      A reimport: 1 unused, 1 needed

    Lines marked ! need attention.

    """

  expect_on("2027-03-20", tour, CommandResult { exit_code: 1, stdout: printed })
}

test "an item's trail shows what was cleared and written off" with scenarios {
  tour = carnet_a + """
    items A: viola
    entry 2027-03-01 A EU: all
    exit 2027-03-05 A EU: all
    exit 2027-03-09 A JP: all
    entry 2027-03-09 A US: all
    entry 2027-03-12 A CA: all
    cleared 2027-03-14 A GB ref H-1: viola
    cleared 2027-03-15 A JP ref J-4: viola
    writeoff 2027-03-16 A CA ref D-9: viola
    """

  printed = """
    Country  Entry               Exit
    GB       (home)              cleared 2027-03-14
    EU       2027-03-01 on A     2027-03-05 on A
    JP       cleared 2027-03-15  2027-03-09 on A
    US       2027-03-09 on A     MISSING
    CA       2027-03-12 on A     written off 2027-03-16

    """

  with_tool(() => {
    expect run_command("- --today 2027-03-20 --item viola", input: tour)
      == CommandResult { stdout: printed }
  })
}

test "a settlement without a reference is refused" with scenarios {
  tour = carnet_a + """
    items A: cello
    exit 2027-03-01 A GB: all
    entry 2027-03-01 A JP: all
    writeoff 2027-03-06 A JP: cello
    """

  refusal = "customs: line 5: expected writeoff DATE CARNET COUNTRY ref REF: ITEMS\n"
  expect_on("2027-03-20", tour, CommandResult { exit_code: 2, stderr: refusal })
}
