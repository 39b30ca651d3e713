import ./model
import ./parse

test "times are in hours and minutes" {
  expect [0, 59, 60, 135].map(minutes => time_text(minutes))
    == ["0 min", "59 min", "1 h", "2 h 15 min"]
}

test "changes are counted on each machine by itself, and only for this tester" {
  team = parse.read_team("""
    setting System (60 min): Windows, Linux
    setting Zoom: 100%, 200%
    machine Bo / PC
    machine Ann / Laptop
    machine Ann / Desktop
    machine Cy / PC
    """)

  jobs = [
    model.planned(1, 0, [1, 0]),
    model.planned(2, 1, [0, 0]),
    model.planned(3, 1, [1, 1]),
    model.planned(4, 2, [0, 1]),
  ]

  expect for_tester(team, jobs, 2)
    == "# Worksheet for Cy\n\nThere's nothing for you to test in this plan.\n"
  expect for_tester(team, jobs, 1) == """
    # Worksheet for Ann

    3 setups: about 1 h 30 min of testing and 1 h 1 min of reconfiguring.

    [ ] Setup 2 on Laptop
        System  Windows
        Zoom    100%
        Notes:

    [ ] Setup 3 on Laptop, after 1 h 1 min of changes
        System  Linux  (change from Windows)
        Zoom    200%   (change from 100%)
        Notes:

    [ ] Setup 4 on Desktop
        System  Windows
        Zoom    200%
        Notes:

    """
}
