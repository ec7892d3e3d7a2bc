// What the tests of the server share: a client, and three ways to set up a job.
import server/scenarios { write_bytes }

// Sends a command and checks its whole reply. A slash in `reply` stands for a line break.
pub fn ask(command: Str, reply: Str = "ok", client: Str = "a") {
  expect (command, send("{command}\n", client)) == (command, "{reply.replace(" / ", "\n")}\n")
}

// Returns what arrives within a second. It's for anything but one whole line of text.
pub fn send(bytes: [u8], client: Str = "a") -> Text {
  write_bytes(client, bytes, 1s).bytes().utf8_lossy()
}

pub const four_feeders = "feeders news:400 north:200 south:300 cover:150"

// Four feeders, and editions that are 750 and 850 thick. There's no bundle yet.
pub fn load_two_editions() {
  ask(four_feeders)
  ask("edition n 700 800 news north cover")
  ask("edition s 800 990 news south cover")
}

// Three feeders, and an edition for each choice of two or more of them. There's no bundle yet.
pub fn load_four_editions() {
  ask("feeders a:100 b:200 c:300")
  ask("edition n 290 310 a b")
  ask("edition s 390 410 a c")
  ask("edition t 490 510 b c")
  ask("edition all 590 610 a b c")
}

// Two feeders, and a bundle of two copies that use both.
pub fn load_short_job() {
  ask("feeders a:100 b:200")
  ask("edition e 290 310 a b")
  ask("bundle k x:e y:e")
}
