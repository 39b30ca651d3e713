import ./model
import ./parse

test "times are in hours and minutes" {
  expect [0, 59, 60, 135].map(minutes => time_text(minutes))
    == ["0 min", "59 min", "1 h", "2 h 15 min"]
}

test "changes are counted on each machine by itself, and only for this tester" {
  team = parse.read_team("""
    setting System (60 min): Windows, Linux
    setting Zoom: 100%, 200%
    machine Bo / PC
    machine Ann / Laptop
    machine Ann / Desktop
    machine Cy / PC
    """)

  jobs = [
    model.planned(1, 0, [1, 0]),
    model.planned(2, 1, [0, 0]),
    model.planned(3, 1, [1, 1]),
    model.planned(4, 2, [0, 1]),
  ]

  expect for_tester(team, jobs, 2)
    == "# Worksheet for Cy\n\nThere's nothing for you to test in this plan.\n"
  expect for_tester(team, jobs, 1) == """
    # Worksheet for Ann

    3 setups: about 1 h 30 min of testing and 1 h 1 min of reconfiguring.

    [ ] Setup 2 on Laptop
        System  Windows
        Zoom    100%
        Notes:

    [ ] Setup 3 on Laptop, after 1 h 1 min of changes
        System  Linux  (change from Windows)
        Zoom    200%   (change from 100%)
        Notes:

    [ ] Setup 4 on Desktop
        System  Windows
        Zoom    200%
        Notes:

    """
}

test "a machine starts from its highest-numbered done setup, which is on no worksheet" {
  team = parse.read_team("""
    setting System (60 min): Windows, macOS
    setting Zoom (2 min): 100%, 200%
    testing 20 min
    machine Ann / Mac
    machine Ann / PC
    """)

  jobs = [
    model.done(2, 0, [0, 0]),
    model.planned(3, 0, [0, 1]),
    model.done(7, 0, [1, 0]),
    model.done(8, 1, [0, 0]),
    model.planned(12, 0, [1, 1]),
  ]

  expect for_tester(team, jobs, 0) == """
    # Worksheet for Ann

    2 setups: about 40 min of testing and 2 h 2 min of reconfiguring.

    [ ] Setup 3 on Mac, after 1 h 2 min of changes
        System  Windows  (change from macOS)
        Zoom    200%     (change from 100%)
        Notes:

    [ ] Setup 12 on Mac, after 1 h of changes
        System  macOS  (change from Windows)
        Zoom    200%
        Notes:

    """
}
