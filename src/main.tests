// These tests run the real main on a simulated machine.
import server/scenarios { CommandResult, read_file, run_command }
import ./viewer { Movie }

fn with_tool(scene: fn()) { scenarios.run(main, autostart: false, scene) }

test "an equation is solved and checked" with scenarios {
  with_tool(() => {
    expect run_command("--text -2x+1=7").stdout == """
      Solve for x
            −2x + 1 = 7
        Move the number to the other side: subtract 1 from both sides, so it crosses over as −1.
            −2x = 7 − 1
        Combine like terms: 7 and −1 make 6.
            −2x = 6
        Divide to leave the unknown alone: divide both sides by −2.
            (−2x)/(−2) = 6/(−2)
        Multiply and divide: (−2x)/(−2) makes x; 6/(−2) makes −3.
            x = −3
        Solved: x has to be −3.

      Check x = −3
            −2x + 1 = 7
        Put the number in: write −3 in place of x.
            −2(−3) + 1 ≟ 7
        Work out each term: −2(−3) makes 6.
            6 + 1 ≟ 7
        Add up each side: 6 + 1 makes 7.
            7 = 7
        It checks out: both sides come to 7.

      The only solution is x = −3.

      """
  })
}

test "no solution and every number are recognized, and checked twice" with scenarios {
  with_tool(() => {
    impossible = run_command("--text n+3=n").stdout
    expect impossible.contains("4 ≠ 1") and impossible.contains("5 ≠ 2")
    expect impossible.ends_with("There is no solution.\n")

    identity = run_command("--text 2(x+1)=2x+2").stdout
    expect identity.contains("4 = 4") and identity.contains("6 = 6")
    expect identity.ends_with("Every number is a solution.\n")

    expect run_command("--text 1/2=1/3").stdout.ends_with("There is no solution.\n")
  })
}

test "an inequality is solved, and a second sign is pointed out" with scenarios {
  with_tool(() => {
    solved = run_command("--text -2x>=6")
    expect solved.exit_code == 0
    expect solved.stdout.ends_with("The solutions are x ≤ −3, the interval (−∞, −3].\n")

    stderr = "algebra: there can be only one sign of comparison\n  1<x<5\n     ^\n"
    expect run_command("--text 1<x<5") == CommandResult { exit_code: 1, stderr }
  })
}

test "the answer can be asked for as a decimal, in the text or the film" with scenarios {
  with_tool(() => {
    expect run_command("--text 4p=201").stdout.ends_with("The only solution is p = 201/4.\n")
    expect run_command("--text --decimal 4p=201").stdout
      .ends_with("The only solution is p = 50.25.\n")
    expect run_command("4p=201 --decimal").stdout.contains(">The only solution is p = 50.25<")
    expect run_command("--decimal 3x=1") == run_command("3x=1")
    expect run_command("--help").stdout.contains("--decimal")
  })
}

test "a mistake is pointed out, and nothing is saved" with scenarios {
  with_tool(() => {
    stderr = "algebra: this divides by zero\n  x/(2-2)=1\n    ^\n"
    expect run_command("x/(2-2)=1 -o out") == CommandResult { exit_code: 1, stderr }
    expect read_file("out") is none

    spaced = run_command("'x/(2 - 2) = 1' --out lesson.svg")
    expect spaced.exit_code == 1 and spaced.stdout.is_empty() and spaced.stderr.contains("zero")
    expect read_file("lesson.svg") is none
  })
}

test "the output can be saved" with scenarios {
  with_tool(() => {
    expect run_command("2x=2 -o out") == CommandResult {}
    expect read_file("out") == run_command("2x=2").stdout
    expect run_command("2x=2 -o missing/out").exit_code == 3
    expect run_command("").exit_code == 2
  })
}

test "the animation is the default, and its pace can be set" with scenarios {
  with_tool(() => {
    expect run_command("2x=2").stdout.starts_with("<svg xmlns=")

    // The first step is the second scene.
    expect Movie.new(run_command("2x=2").stdout).cuts[1..3] == [2500, 7500]
    expect Movie.new(run_command("2x=2 --seconds 8").stdout).cuts[1..3] == [4000, 12_000]
    expect run_command("2x=2 --seconds 0").exit_code == 2
  })
}

test "no step prints the line before it again" with scenarios {
  with_tool(() => {
    expect run_command("--text x/2=-2").stdout.count("(−4)/2 ≟ −2") == 1
    expect run_command("--text ((-x))/2=1").stdout.count("  (−x)/2 = 1") == 1
  })
}

test "an equation that begins with -o can come after --" with scenarios {
  with_tool(() => {
    expect run_command("--text -- '-o = 4'").stdout == """
      Solve for o
            −o = 4
        Change the signs: multiply both sides by −1.
            o = −4
        Solved: o has to be −4.

      Check o = −4
            −o = 4
        Put the number in: write −4 in place of o.
            −(−4) ≟ 4
        Work out each term: −(−4) makes 4.
            4 = 4
        It checks out: both sides come to 4.

      The only solution is o = −4.

      """
  })
}
