// Command lines that are refused.
import server/scenarios { CommandResult, run_command, write_file }
import ../main { last_line, with_tool }

fn given_twice(option: Str) -> CommandResult {
  CommandResult { exit_code: 2, stderr: "sandtimer: {option} was given twice (see --help)\n" }
}

test "refuses bad timers, limits and targets" with scenarios {
  arguments = each(
    "explore 4 7",
    "worksheet 4 7 -m 4 --puzzles 0",
    "explore 4 7 -m 4 --max-turns 0",
    "mark -m 4 -t 9",
    "mark 1 2 3 4 -m 4 -t 9",
    "mark 0 -m 4 -t 9",
    "mark 4:60 -m 4 -t 9",
    "mark 4 -m 0 -t 9",
    "mark 4 -t 9",
    "mark 4 -m 4 -t 0:00",
  )
  with_tool(() => expect last_line(run_command(arguments)) == (2, ""))
}

test "a badly written extra time is refused as a target is" with scenarios {
  command = each("worksheet", "score")
  time = each("9:75", "0", "2:3", "nine", "1000000")
  with_tool(() => {
    message = run_command("mark 4 7 --moves 4 --target {time}").stderr
    expect message.starts_with("sandtimer: --target must be minutes")
    expect run_command("{command} 4 7 --moves 4 --extra {time}")
      == CommandResult { exit_code: 2, stderr: message.replace("--target", "--extra") }
  })
}

test "a second --extra or --class doesn't replace the first" with scenarios {
  (arguments, option) = each(
    ("worksheet 4 7 --moves 4 --puzzles 2 --max-turns 3 --extra 9 --extra 2", "--extra"),
    ("score 4 7 --moves 4 --class ada.txt --class ben.txt", "--class"),
  )
  with_tool(() => {
    write_file("ada.txt", "Name: Ada\n")
    write_file("ben.txt", "Name: Ben\n")
    expect run_command(arguments) == given_twice(option)
  })
}

// The options come from --help, so that one that's added later is tried too.
test "every option of every command is refused if it's given twice, in either form" with scenarios {
  command = each("explore", "worksheet", "mark", "score")
  needed = if command == "mark" { ["--moves", "--target"][..] } else { ["--moves"][..] }
  with_tool(() => {
    help = run_command("{command} --help").stdout.lines().map(line => copy line)
    options = help.filter(line => line.starts_with("  -") and not line.contains("--help"))
    expect options.size >= 2

    for line in options {
      words = line.trim().cut_text("  ").0.replace(",", "").split_text(" ").map(word => copy word)
      names = words.filter(word => word.starts_with("-"))
      long_name = names[names.size - 1]
      value = if words.size > names.size { "4" } else { "" }
      others = needed.filter(name => name != long_name).map(name => "{name} 4").join(" ")
      for first in names {
        for second in names {
          expect run_command("{command} {first} {value} 4 7 {others} {second} {value}")
            == given_twice(long_name)
        }
      }
    }
  })
}
