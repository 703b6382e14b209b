import /src/fixtures { journal, poll_id, poller, start }
import /src/names { LibraryId }

data Arrival { hour: Int, recipient: Int }

// Sends a message to each of libraries 0 to 99, and waits until nothing more can arrive.
fn arrivals(faults: Faults) -> List<Arrival> {
  var network = Network(faults, random.new(1)), arrived = List<Arrival>()
  for number in 0..100 {
    network.send(
      Envelope {
        sender: poller,
        recipient: LibraryId(number),
        message: :invitation(poll_id, journal),
      },
      start,
    )
  }

  for hour in 0..=30 * 24 {
    while network.next_arrival(start + 1h * hour) is some(envelope) {
      arrived.push(Arrival { hour, recipient: Int(envelope.recipient) })
    }
  }

  arrived
}

test "without faults, each message arrives once within two hours, though not in order" {
  arrived = arrivals(Faults {})
  recipients = arrived.map(arrival => arrival.recipient)
  expect recipients.sorted() == List.filled_by(100, number => number)
  expect not recipients.is_sorted()
  expect arrived.all(arrival => 1 <= arrival.hour <= 2)
}

test "a lost message never arrives, and a repeated one arrives twice" {
  expect arrivals(Faults { loss: 1.0 }).is_empty()
  recipients = arrivals(Faults { repeat: 1.0 }).map(arrival => arrival.recipient)
  expect recipients.sorted() == List.filled_by(200, number => number / 2)
}

test "a delayed message takes at least a day" {
  expect arrivals(Faults { delay: 1.0 }).count(arrival => arrival.hour >= 24) == 100
}
