import server/scenarios { CommandResult, run_command }

test "the library's example prints what README.md shows" with scenarios {
  stdout = """
    they mapped that square, or one that it was split from
    10.00%
    rex: map B1
    sue: map A2
    ann: map B2

    """
  scenarios.run(main, autostart: false, () => {
    expect run_command("") == CommandResult { stdout }
  })
}
