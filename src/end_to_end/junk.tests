// The codes of keys, and lines that aren't UTF-8, are left out, and take nothing else with them.
import server/scenarios { read_file, run_command }
import ../main { arguments, control_arguments, saved_journal, sitting, with_tool }
import ./sitting_model { Model, Step }

const codes_notice = "Key codes were left out of that line, so it was taken as:"

test "the codes of arrow keys are left out of dreams and commands" with scenarios {
  with_tool(() => {
    shown = sitting(
      "I saw a hron\u{1b}[D\u{1b}[D\u{1b}[De\n\nread 1\n\u{1b}[Afix 1 hrone to heron\n"
        + "\u{1b}OHyesterday: A [Dark] fox\u{1b}[3~ ran\u{1b}[1;5C.\n\n"
    )
    expect shown.contains(
      "Saved as entry 1, 6 January 2027. Entry 1, 6 January 2027 | I saw a hrone "
    )
    expect shown.contains("{codes_notice} | I saw a hrone (Go on")
    expect shown.contains("{codes_notice} | fix 1 hrone to heron Fix saved: 1 place changed.")
    expect shown.count(codes_notice) == 3
    expect sitting("journal").contains(
      "help.) Entry 2, 5 January 2027 | A [Dark] fox ran. Entry 1, 6 January 2027 | I saw a heron You"
    )
  })
}

// What these keys send, in xterm unless it says otherwise.
table Key         | code: Str {
  left            | "\u{1b}[D"
  home            | "\u{1b}[H"
  delete          | "\u{1b}[3~"
  f5              | "\u{1b}[15~"
  shift_tab       | "\u{1b}[Z"
  ctrl_right      | "\u{1b}[1;5C"
  ctrl_delete     | "\u{1b}[3;5~"
  keypad_end      | "\u{1b}OF"
  konsole_f1      | "\u{1b}O2P"
  linux_f1        | "\u{1b}[[A"
  rxvt_alt_left   | "\u{1b}\u{1b}[D"
  rxvt_ctrl_up    | "\u{1b}Oa"
  rxvt_ctrl_end   | "\u{1b}[8^"
  rxvt_shift_home | "\u{1b}[7$"
}

// A key that's pressed somewhere in a sitting.
data Press { row: u8, column: u8, key: Key }

test "keys that are pressed anywhere change nothing, and each such line is shown as it was taken" (
  steps: List<Step>,
  presses: List<Press>,
) with scenarios {
  model =
    Model.of([:dated(1), :undated] + steps.first_items(6) + [:dated(0), :fix_each, :delete_newest])
  lines = model.input.lines()
  var input = "", notices = List<Text>()
  for row, line in lines {
    pressed = presses.filter(press => Int(press.row) % lines.size == row)
    for column, char in "{line}\n".char_list() {
      for press in pressed {
        if Int(press.column) % (line.size + 1) == column { input.add(press.key.code) }
      }

      input.push_char(char)
    }

    if not pressed.is_empty() { notices.push("{codes_notice}\n  | {line}\n") }
  }

  with_tool(() => {
    control = run_command(control_arguments, input: model.input)
    outcome = run_command(arguments, input: input)
    expect saved_journal() == read_file("control/journal.json")
    expect outcome.exit_code == control.exit_code

    var shown = outcome.stdout
    for notice in notices {
      (before, some(after)) = shown.cut_text(notice) else panic("{notice} should be printed")
      shown = "{before}{after}"
    }

    expect shown == control.stdout
  })
}

test "a line that isn't UTF-8 is printed back" with scenarios {
  with_tool(() => {
    input = concat([each("", "today: ", "3/1: "), "Mum", [0x92], "s cafe was shut."])
    expect run_command(arguments, input: input).stdout.contains("Mum\u{fffd}s cafe was shut.")
  })
}

test "a line that isn't UTF-8 doesn't take its dream's date with it" with scenarios {
  with_tool(() => {
    input = concat(["2027-01-03: Mum", [0x92], "s cafe.\nA wolf came in."])
    expect run_command(arguments, input: input).stdout.contains("isn't UTF-8")
    expect sitting("journal").contains("Entry 1, 3 January 2027 | A wolf came in. You wake.")
  })
}

test "a key's code doesn't hide the date of a line that isn't UTF-8" with scenarios {
  with_tool(() => {
    input = concat(["\u{1b}[A2027-01-03: Mum", [0x92], "s cafe.\nA wolf came in."])
    expect run_command(arguments, input: input).stdout.contains(codes_notice)
    expect sitting("journal").contains("Entry 1, 3 January 2027 | A wolf came in. You wake.")
  })
}

test "a blank line ends a dream whose only line wasn't UTF-8" with scenarios {
  with_tool(() => {
    input = concat(["2027-01-03: Mum", [0x92], "s cafe.\n\njournal"])
    expect run_command(arguments, input: input).stdout.contains("The journal is empty.")
  })
}

test "a paragraph is held even if the dream above it wasn't UTF-8" with scenarios {
  with_tool(() => {
    input = concat(["{each("2027-01-03", "3/1")}: Mum", [0x92], "s cafe.\n\nA wolf came in."])
    expect run_command(arguments, input: input).exit_code == 1
    expect saved_journal() is none
  })
}
