// Runs the real main on a simulated machine, for the scenes in this folder and in main.tests.
import json
import server/scenarios { CommandResult, read_file, run_command, write_file }
import /src/exports
import /src/main
import ./samples { april, march, short }

pub fn with_tool(scene: fn()) {
  files = [("awa.txt", march), ("later/awa.txt", april), ("short.txt", short)]
  scenarios.run(main.main, autostart: false, files: files.map(x => (x.0, x.1.bytes)), scene)
}

// Writes an export, and runs the command on it.
pub fn run_with(options: Str, name: Str, text: Str) -> CommandResult {
  write_file(name, text)
  run_command("--out o {options} '{name}'")
}

// Runs the command on these exports of the chat with Awa.
pub fn run_on(texts: [Str]) -> CommandResult {
  var arguments = "--out o"
  for at, text in texts {
    write_file("{at}/WhatsApp Chat with Awa.txt", text)
    arguments.add(" '{at}/WhatsApp Chat with Awa.txt'")
  }

  run_command(arguments)
}

pub fn saved(path: Str) -> Text { read_file(path) else panic("{path} wasn't saved") }

pub fn files_of_awa() -> (Text?, Text?) { (read_file("o/Awa.jsonl"), read_file("o/Awa.html")) }

pub fn records_of_awa() -> List<exports.Message> {
  saved("o/Awa.jsonl").lines().map(line => json.decode<exports.Message>(line))
}

pub fn check_saves(texts: [Str], records: Int) {
  result = run_on(texts)
  count = records.with_noun("record", "records")
  expect result.exit_code == 0
  expect result.stdout.ends_with("\nsaved {count} in o/Awa.jsonl, and o/Awa.html\n")
}

pub fn check_would_lose(texts: [Str]) {
  before = (saved("o/Awa.jsonl"), saved("o/Awa.html"))
  result = run_on(texts)
  expect result.exit_code == 1 and result.stderr.contains("that these exports lack")
  expect (saved("o/Awa.jsonl"), saved("o/Awa.html")) == before
}

pub fn check_adds(result: CommandResult, counts: Str) {
  expect result.exit_code == 0 and result.stderr == ""
  expect result.stdout.ends_with("\nadded {counts} in o/Awa.jsonl, and o/Awa.html\n")
}
