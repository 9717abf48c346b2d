// Makes the same calls on the fake files that importers get and on the real provider.

import io
import system { FakeDisk }
import ./disk { DiskFiles }
import ./entries
import ./fills { FakeFiles, Files, Fill, sample_register }
import ./helpers { fill_by, plain_shop, today, zeros }
import ./tears { unfinished_mark }

with Fs, Disk, FileInfo, FileControl = FakeDisk.new()

table KnownSerial | serial: Str {
  in_test         | "AL-1001"
  expired         | "ST-2002"
  unknown         | "XX-1"
}

type Call = record(KnownSerial, is_long: Bool) | fills_of(KnownSerial) | due_for_test | cylinders
type Register = sample | retested | from_spreadsheet | listed_twice | empty

// The real provider reads only the ends of the log, so some pieces are longer than its first read.
type Piece =
  | entry
  | long_entry
  | cut_entry
  | lost_start
  | lost_end
  | cut_mark
  | mark
  | newline
  | blank_lines
  | other_text
  | bom

type Step = call(Call) | save_register(Register) | add_to_log(Piece)

fn sized_fill(serial: Str, is_long: Bool) -> Fill {
  Fill { ..fill_by(if is_long { "Zoë".repeat(600) } else { "Ann" }), serial }
}

fn Register.contents(self) -> Text {
  match self {
    :sample => sample_register
    :retested => sample_register.replace("2019", "2026")
    :from_spreadsheet => "\u{feff}" + sample_register.replace("\n", "\r\n")
    :listed_twice => sample_register + "AL-1001,207,2019-01-01\n"
    :empty => ""
  }
}

fn Piece.contents(self) -> Text {
  line = entries.line_for(sized_fill("AL-1001", self is :long_entry))
  match self {
    :entry | :long_entry => line.trim()
    :cut_entry => line[..40]
    :lost_start => zeros(1500) + line[40..]
    :lost_end => zeros(3)
    :cut_mark => unfinished_mark[..4]
    :mark => unfinished_mark
    :newline => "\n"
    :blank_lines => "\r\n".repeat(600)
    :other_text => "oops\n"
    :bom => "\u{feff}"
  }
}

// Returns the call's result or its failure, in words.
fn answer(call: Call) -> Text {
  shop = plain_shop()
  {
    match call {
      :record(known, is_long) => {
        shop.record(sized_fill(known.serial, is_long))
        "recorded"
      }
      :fills_of(known) => "{shop.fills_of(known.serial)}"
      :due_for_test => "{shop.due_for_test(today())}"
      :cylinders => "{shop.cylinders()}"
    }
  } catch e {
    "failed: {e}"
  }
}

fn expect_same_answers(steps: [Step]) {
  var fake = FakeFiles {}
  io.save("cylinders.csv", sample_register)
  for step in steps {
    match step {
      :call(call) => {
        from_fake = with Files = edit fake { answer(call) }
        from_disk = with Files = DiskFiles {} { answer(call) }
        expect from_fake == from_disk
      }
      :save_register(register) => {
        fake.register = register.contents()
        io.save("cylinders.csv", register.contents())
      }
      :add_to_log(piece) => {
        fake.log = fake.log + piece.contents()
        io.save("fills.jsonl", fake.log)
      }
    }

    expect fake.register == io.read_text("cylinders.csv")
    expect fake.log == if io.exists("fills.jsonl") { io.read_text("fills.jsonl") } else { "" }
  }
}

test "the fake files and the real ones agree on any calls" (steps: List<Step>) {
  expect_same_answers(steps)
}

test "they agree on a torn log however it starts" {
  steps: List<Step> = [:add_to_log(each(Piece.all)), :add_to_log(each(Piece.all))]
  ending: List<Piece> = [:blank_lines, :entry, :newline, :cut_entry]
  expect_same_answers(
    steps + ending.map(piece => Step.add_to_log(piece)) + [:call(:record(:in_test, is_long: false))]
  )
}

test "they agree however the log ends" {
  expect_same_answers([
    :add_to_log(each(Piece.all)),
    :add_to_log(each(Piece.all)),
    :add_to_log(each(Piece.all)),
    :call(:fills_of(:in_test)),
    :call(:record(:in_test, is_long: false)),
    :call(:fills_of(:in_test)),
  ])
}

// Returns the answers to a listing, a fill and another listing, and then what the log holds.
fn use_log(contents: Str) -> (List<Text>, Text) {
  io.save("cylinders.csv", sample_register)
  io.save("fills.jsonl", contents)
  calls: List<Call> = [:fills_of(:in_test), :record(:in_test, is_long: false), :fills_of(:in_test)]
  answers = calls.map(call => answer(call))
  (answers, io.read_text("fills.jsonl"))
}

test "any log behaves the same with a BOM before it, and keeps that" (pieces: List<Piece>) {
  log = pieces.map(piece => piece.contents()).join("")
  (answers, after) = use_log(log)
  expect use_log("\u{feff}" + log) == (answers, "\u{feff}" + after)
}
