// The mail that Rita gets. She's the resident who follows streets in most scenes.
import server/scenarios { OutgoingCall, checkpoint, wait }

// The subject and the text of each mail that an action brings, without the two lines that end all
// alerts.
pub fn mails_after(action: fn()) -> List<List<Text>> {
  sent_after(action).map(mail => {
    lines = lines_of(mail)
    [mail.header("subject")] + lines[..lines.size - 2]
  })
}

// All the lines of the one mail that an action brings, or else none at all.
pub fn sole_body_after(action: fn()) -> List<Text> {
  sent = sent_after(action)
  expect sent.size <= 1
  sent.flat_map(mail => lines_of(mail))
}

fn sent_after(action: fn()) -> List<OutgoingCall> {
  since = checkpoint()
  action()
  wait(1m)
  since.outgoing_calls("MAIL rita@example.com")
}

fn lines_of(mail: OutgoingCall) -> List<Text> {
  mail.body.lines().filter(line => not line.is_blank()).map(line => Text(line))
}
