// Start-up: the command line, where the save goes, and which game is loaded.
import system
import server/scenarios { main_host, read_file, run_command, start_command, write_file }
import ./errands { Errand }
import ./testing/machine { notebook_file, on_machine, press, quit, screen, start_game }
import ./testing/saves { about, pen, save_of, six_card_calls }
import ./testing/tour

test "it gives its usage, and refuses an operand, with no terminal or HOME" with scenarios {
  on_machine([], () => {
    help = run_command("--help")
    expect help.exit_code == 0 and help.stdout.starts_with("usage: reach")

    refused = run_command("pen")
    expect refused.exit_code == 2 and refused.stderr.contains("it doesn't take any operands")
  })
}

test "it says so if there's no terminal" with scenarios {
  on_machine(() => {
    result = run_command("")
    expect result.exit_code == 1 and result.stderr.contains("can't use the terminal")
  })
}

test "a relative XDG_STATE_HOME is ignored, and what's saved there is left alone" with scenarios {
  stray = "st/reach-a-human-being/calls.json"
  on_machine(["HOME=/home/me", "XDG_STATE_HOME=st"], () => {
    write_file(stray, save_of(six_card_calls))
    player = start_game()
    expect quit(player, "\r21332q") == 0 and read_file(stray) == save_of(six_card_calls)
    expect read_file("/home/me/.local/state/reach-a-human-being/calls.json")
      == save_of(pen(["21332"]))
  })
}

test "a relative HOME is followed" with scenarios {
  on_machine(["HOME=me", "XDG_STATE_HOME="], () => {
    main_host().run_function(() => io.make_folders(system.any_path("me")))
    player = start_game()
    expect quit(player, "\r13q") == 0
    expect read_file("me/.local/state/reach-a-human-being/calls.json") == save_of(pen(["13"]))
  })
}

test "with no HOME and no absolute XDG_STATE_HOME, there's nowhere to keep the notebook"
    with scenarios {
  variables = each("", "XDG_STATE_HOME=st")
  on_machine([], () => {
    before = main_host().run_function(() => io.list_names(system.any_path(".")))
    result = run_command(variables)
    expect result.exit_code == 1 and result.stderr.contains("nowhere to keep the notebook")
    expect main_host().run_function(() => io.list_names(system.any_path("."))) == before
  })
}

type PathPart = name | dot | dot_dot | tilde | space

test "the save is under XDG_STATE_HOME just when that's absolute, and otherwise under HOME" (
  is_absolute: Bool,
  parts: List<PathPart>,
) with scenarios {
  names = parts.first_items(3).map(part => match part {
    :name => "st"
    :dot => "."
    :dot_dot => ".."
    :tilde => "~"
    :space => " "
  })

  state_home: Text = if is_absolute { "/state" } else { names.join("/") }
  folder: Str = if is_absolute { "/state" } else { "/home/me/.local/state" }
  setting = "XDG_STATE_HOME={state_home}"
  on_machine(["HOME=/home/me", setting], () => {
    player = start_game()
    expect quit(player, "\r21332q") == 0
    expect read_file("{folder}/reach-a-human-being/calls.json") == save_of(pen(["21332"]))
    expect scenarios.count_files_containing("21332") == 1
  })
}

test "a damaged file is left alone" with scenarios {
  on_machine(() => {
    write_file(notebook_file, "shopping list")
    result = run_command("")
    expect result.exit_code == 1 and result.stderr.contains("it's damaged")
    expect read_file(notebook_file) == "shopping list"
  })
}

test "a file from another edition is left alone" with scenarios {
  contents = save_of(pen(["13"]), edition: each(0, 2))
  on_machine(() => {
    write_file(notebook_file, contents)
    player = start_command("", has_terminal: true)
    expect quit(player, "\r2q") == 1 and player.terminal_output().contains("another edition")
    expect read_file(notebook_file) == contents
  })
}

test "a file that can't be read isn't taken for a new game" with scenarios {
  on_machine(() => {
    write_file("{notebook_file}/in the way", "")
    result = run_command("")
    expect result.exit_code == 1 and result.stderr.contains("can't read the notebook")
  })
}

test "the last errand stays selected once it's done, until the game starts again" with scenarios {
  calls = Errand.all
    .filter(errand => errand != :fee)
    .flat_map(errand => about(errand.name, [tour.solution(errand)]))
  on_machine(() => {
    write_file(notebook_file, save_of(calls))
    first = start_game()
    press(first, "", "7 of 8 done")
    press(first, "\r", "call 1")
    expect screen(first).contains("Get a fee refunded")
    press(first, "522*63232\r", "8 of 8 done")
    press(first, "\r", "call 2")
    expect screen(first).contains("Get a fee refunded")
    expect quit(first) == 0

    second = start_game()
    press(second, "\r", "call 2")
    expect screen(second).contains("Return a pen")
  })
}
