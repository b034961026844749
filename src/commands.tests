// Helpers that run the real main on a simulated machine.
import server/scenarios { CommandResult, run_command, write_file }
import ./bodies { whole }
import ./main
import ./pages { page_with }

// The machine starts with two forms, v1 and v2, and a body named good that only v1 could have sent.
pub fn with_tool(scene: fn()) {
  common = "<input name='name' required=''/>\n<input type='checkbox' name='offers'/>"
  scenarios.run(main.main, autostart: false, () => {
    write_file("v1", page_with(common))
    write_file("v2", page_with(common + "<input type='file' name='photo'/>"))
    write_file("good", whole("name=Ann"))
    scene()
  })
}

// The forms are named v1.xhtml, v2.xhtml and so on, and the bodies from a.txt on.
pub fn expect_batch(options: Str, forms: [Text], bodies: [Text], expected: CommandResult) {
  with_tool(() => {
    var command = copy options
    for at, fields in forms {
      write_file("v{at + 1}.xhtml", page_with(fields))
      command.add(" --form v{at + 1}.xhtml")
    }

    for at, body in bodies {
      name = "{Char('a' + u8(at))}.txt"
      write_file(name, body)
      command.add(" {name}")
    }

    expect run_command(command) == expected
  })
}
