// Registers with quotes in them, through the calls that an importer makes.

import ./fills { BadRegister, Files, Fill }
import ./helpers { due_on, fill_of, plain_shop, today }

with fills

fn expect_every_call_fails(line_number: Int) {
  {
    match each(0..4) {
      0 => plain_shop().record(Fill { ..fill_of("A"), pressure: 230 })
      1 => _ = plain_shop().check(today(), "A", 32.0, 230)
      2 => _ = plain_shop().due_for_test(today())
      else => _ = plain_shop().service_list(today())
    }
  } catch BadRegister(bad) {
    expect bad.line_number == line_number
    expect bad.problem == "a quote isn't closed, and a cell must fit on one line"
    expect Files.append never called
    return
  }

  panic("the register is refused")
}

test "stray quotes don't give an expired cylinder the next one's test and pressure" {
  header = "serial,owner,working_pressure,last_test"
  lines: List<Text> = each(
    ["{header},note", `A,",207,2019-01-01`, `B,",232,2025-01-01,new valve`],
    [header, `A,"Ng, Bo,207,2019-01-01`, `B,",232,2025-01-01`],
    [header, `A,",207.0,2019-01-01 00:00:00`, `B,",232.0,2025-01-01 00:00:00`],
  )

  newline = each("\n", "\r\n")
  Files.register = lines.join(newline) + newline
  expect_every_call_fails(line_number: 2)
}

test "stray quotes in notes don't hide expired cylinders" {
  Files.register = """
    serial,working_pressure,last_test,note
    A,207,2025-01-01,"Big Blue, new valve
    B,207,2019-01-01,
    C,207,2019-02-01,
    D,207,2019-03-01,hose 7"

    """
  expect_every_call_fails(line_number: 2)
}

test "a stray quote in the header doesn't hide an expired cylinder" {
  Files.register = """
    serial,working_pressure,last_test,"note, etc
    B,207,2019-01-01,hose 7"
    A,207,2025-01-01,

    """
  expect_every_call_fails(line_number: 1)
}

test "a quoted cell may hold commas and quotes, but not a line break" {
  Files.register = "serial,working_pressure,last_test,note\n"
    + "A,207,2024-03-15,\"Ng, Bo; hose 7\"\"\"\n"
    + "\n"
    + "B,232.0,2019-01-01 00:00:00,\"2023-01, 2024-01\"\n"
  if each(false, true) {
    Files.register = Files.register.replace("2023-01,", "2023-01,{each("\n", "\r\n", "\r")}")
    expect_every_call_fails(line_number: 4)
  } else {
    plain_shop().record(fill_of("A"))
    expect due_on(plain_shop(), "2027-01-07") == ["B"]
  }
}
