import /src/fixtures { poll_id, start }
import /src/names { ItemId }

// The item tells one message from another.
fn letter(sender: Int, recipient: Int, item: Int = 0) -> Envelope {
  Envelope {
    sender: LibraryId(sender),
    recipient: LibraryId(recipient),
    message: :invitation(poll_id, ItemId(item)),
  }
}

// All that arrives in the first two days, with its hour.
fn Links.arrivals(edit self) -> List<(Int, Envelope)> {
  var found = List<(Int, Envelope)>()
  for hour in 0..48 {
    while @next_arrival(start + 1h * hour) is some(arrived) { found.push((hour, arrived)) }
  }

  found
}

test "a message arrives once after each delay, and the link back still takes an hour" {
  var links = Links(start + 24h)
  links.set_delays(LibraryId(0), LibraryId(1), [5h, 2h, 2h])
  links.send(letter(0, 1), start)
  links.send(letter(1, 0), start)
  expect links.arrivals()
    == [(1, letter(1, 0)), (2, letter(0, 1)), (2, letter(0, 1)), (5, letter(0, 1))]
}

test "a link with no delays loses what's sent from then on, but not what's on its way" {
  var links = Links(start + 24h)
  links.send(letter(0, 1, 1), start)
  links.set_delays(LibraryId(0), LibraryId(1), [])
  links.send(letter(0, 1, 2), start)
  expect links.arrivals() == [(1, letter(0, 1, 1))]
}

test "a message may arrive in the run's last hour, but no later" {
  var links = Links(start + 24h)
  links.set_delays(LibraryId(0), LibraryId(1), [24h, 23h])
  links.send(letter(0, 1), start)
  expect links.arrivals() == [(23, letter(0, 1))]
}

type Few = Int where 1 <= it <= 3

test "messages arrive by recipient, then by sender, then as sent" (
  sends: List<(Few, Few, Few, Few)>,
) {
  var links = Links(start + 24h), expected = List<(Int, Envelope)>()
  for item, (hour, sender, recipient, delay) in sends.sorted_by(send => send.0) {
    links.set_delays(LibraryId(sender), LibraryId(recipient), [1h * delay])
    links.send(letter(sender, recipient, item), start + 1h * hour)
    expected.push((hour + delay, letter(sender, recipient, item)))
  }

  expect links.arrivals()
    == expected.sorted_by(((hour, sent)) => (hour, sent.recipient, sent.sender))
}
