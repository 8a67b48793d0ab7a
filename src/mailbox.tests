// Reads the mail that the server sends during a scene.
import server/scenarios { Checkpoint, OutgoingCall, checkpoint, wait }

// Returns who was mailed because of a step, and what each was told, without the link.
pub fn mail_from<E>(step: fn() fails E) -> List<Text> fails E {
  letters_from(step).map(letter => Text("{letter.to}: {letter.text}"))
}

// The same with each mail's subject, as in "cy [Can you stand in?] Can you cover…".
pub fn mail_with_subjects_from<E>(step: fn() fails E) -> List<Text> fails E {
  letters_from(step).map(letter => Text("{letter.to} [{letter.subject}] {letter.text}"))
}

pub data Letter { to: Text, subject: Text, text: Text }

fn letters_from<E>(step: fn() fails E) -> List<Letter> fails E {
  since = skip_mail()
  step()
  letters_since(since)
}

// Lets the mail so far go out, so that it isn't taken for the next step's, and marks where it ends.
pub fn skip_mail() -> Checkpoint {
  wait(1s)
  checkpoint()
}

// They're in the order of their readers' names, and each reader's are in the order they were sent.
pub fn letters_since(since: Checkpoint) -> List<Letter> {
  wait(1m)  // The server mails from a queue, shortly after the change that calls for it.
  names: [Str] = ["admin", "ann", "bo", "cy", "di", "ed", "flo", "gil", "meg"]
  names.flat_map(name => since.outgoing_calls("MAIL {name}@").map(sent => Letter(name, sent)))
}

fn Letter.new(to: Str, sent: OutgoingCall) -> Letter {
  lines = sent.body.lines().filter(line => not line.is_blank() and not line.starts_with("https://"))
  Letter { to, subject: sent.header("subject"), text: lines.join(" ") }
}
