// Helpers for the tests that play the relay by hand, to choose each of its replies.
import server/scenarios { close, listen_at, start, write }

// Restarts the service, so that it calls the relay that's played here.
pub fn start_with_played_relay() { start(["SMTP=127.0.0.1:2525", "SMTP_TLS=false"]) }

// Ends any call, and lets the service make the next.
pub fn open_relay() { listen_at("smtp", 2525) }

// Ends any call, and takes no more.
pub fn close_relay() { close("smtp") }

// Takes the service's call without a word, so that a later try can't stand in for it.
pub fn take_call() { _ = write("smtp", "", 3s) }

// Returns what the service sends next, or none if it hasn't called within `patience`.
pub fn relay_says(line: Str, patience: Duration = 5s) -> ignorable Text? {
  heard = write("smtp", "{line}\r\n", patience)
  if heard.first()?.end is some(:refused) { return none }
  heard.map(part => copy part.body).join("")
}

// What the service sends in a call, in order, and the reply from a good relay that prompts each.
pub table Step | prompt: Str {
  hello        | "220 ready"
  sender       | "250 hello"
  address      | "250 ok"
  data         | "250 ok"
  message      | "354 go on"
}

// Prompts this step, and returns what the service sends.
pub fn Step.hear(self) -> Text { relay_says(@prompt) else panic("the service hasn't called") }

// Plays a good relay from its greeting through the step `last`. Returns what the service sent at
// each step, or none if it hasn't called within `patience`.
pub fn hear_through(last: Step, patience: Duration = 5s) -> Map<Step, Text>? {
  var heard = Map<Step, Text>()
  heard[:hello] = try relay_says(Step.hello.prompt, patience)
  for step in Step.all[1..=Int(last)] { heard[step] = step.hear() }
  heard
}

// Answers a call up to where the service waits for leave to send its message.
pub fn hold_before_message() {
  heard = hear_through(:data) else panic("the service hasn't called")
  expect heard[:data].starts_with("DATA")
}

// Gives that leave, and returns whether the service sends the line that completes the mail.
pub fn completes_message() -> Bool { Step.message.hear().ends_with("\r\n.\r\n") }
