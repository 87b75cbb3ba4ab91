// These tests run the real main on a simulated machine.
import server/scenarios { CommandResult, run_command, start_command, write_file }

fn with_trip(scene: fn()) {
  scenarios.run(
    main,
    autostart: false,
    files: [
      ("roster", "Ada\nBen\nCy\n"),
      ("synonyms", "Ada:\n  peanut, arachis oil\n  egg\nBen: none\nCy: sesame\nDi: milk\n"),
      ("lunch", "Apple:\nNoodles: egg, fried in Arachis\n  Oil\n"),
      ("tea", "Peanut cookie: crunchy\n"),
      ("fruit", "Apple: red\n"),
    ],
    scene,
  )
}

fn refusal(message: Str) -> CommandResult {
  CommandResult { exit_code: 2, stderr: "allergen-check: {message}\n" }
}

test "the report has each student's unsafe dishes, from every menu" with scenarios {
  expected = """
    Ada (peanut, egg): 2 unsafe dishes
      Noodles (lunch, line 2)
        egg: "egg"
        peanut: "Arachis Oil"
      Peanut cookie (tea, line 1)
        peanut: "Peanut"

    Ben: no allergies

    Cy (sesame): nothing found

    Not on the roster, so not checked: Di
    Checked 3 dishes for 3 students: 1 at risk.

    """
  with_trip(() => {
    expect run_command("roster synonyms lunch tea")
      == CommandResult { exit_code: 1, stdout: expected }
  })
}

test "a trip with nothing unsafe exits with 0" with scenarios {
  with_trip(() => {
    run = run_command("roster synonyms fruit")
    expect run.exit_code == 0
    expect run.stdout.ends_with("Checked 1 dish for 3 students: 0 at risk.\n")
  })
}

test "bad input prints no report" with scenarios {
  with_trip(() => {
    write_file("longer", "Ada\nEve\nFay\n")
    expect run_command("longer synonyms lunch") == refusal("synonyms has no list for: Eve; Fay")
    expect run_command("roster synonyms lunch x") == refusal("x: no such file or folder")
    write_file("empty", "")
    expect run_command("roster synonyms empty") == refusal("empty: the menu has no dishes")
    write_file("wrapped", "Satay: chicken in\npeanut sauce")
    expect run_command("roster synonyms lunch wrapped") == refusal(
      "wrapped, line 2: begin a dish with a name and a colon, or indent this line to continue the dish above"
    )
    expect run_command("roster synonyms").exit_code == 2
  })
}

test "a report that can't be written exits with 3" with scenarios {
  with_trip(() => {
    process = start_command("roster synonyms fruit")
    process.close_output()
    expect process.wait_for_exit(1m) == 3
  })
}

test "a menu can't control the terminal" with scenarios {
  with_trip(() => {
    write_file("odd", "Egg\u{9b}2J\u{202e}:")
    expect run_command("roster synonyms odd").stdout
      .contains("  Egg\u{fffd}2J\u{fffd} (odd, line 1)")
  })
}
