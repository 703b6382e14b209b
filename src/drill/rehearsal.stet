// Runs a drill an hour at a time.
import cli
import random { Rng }
import /src/messages { Envelope }
import /src/names { LibraryId }
import /src/nodes { Config, Node, Ruling }
import /src/runs/clock { Days, start, start_of_day }
import /src/runs/defaults
import /src/verdicts { Majority, Policy, Quorum }
import ./consortium { Consortium, differs_only_in_history, is_accounted_for }
import ./history { Entry }
import ./links { Links }
import ./plans { Action, CopyId, Event, Instruction, Plan }

pub data Settings {
  days: Days = defaults.days,              // how long to run the drill
  poll_days: Days = defaults.poll_days,    // days between a library's polls
  quorum: Quorum = defaults.quorum,        // peers needed for an audit, and to back a repair
  majority: Majority = defaults.majority,  // percentage of copies compared that's a strong majority
}

pub Settings is cli.Cli

type Rehearsal {
  consortium: Consortium,
  links: Links,
  down_until: List<Moment>,  // by library
  now: Moment = start,
  rng: Rng,  // This only shuffles a poll's invitations, which the links put back in order.
}

spec fn calls_for(action: Action, id: CopyId, ruling: Ruling) -> Bool {
  match ruling {
    :close_dispute(block) => action == :instruct(id, :close(block))
    :recatalog(edition) => action == :instruct(id, :recatalog(edition))
    :reverse_repair(_) => action is :instruct(named, :reverse(_)) and named == id
  }
}

pub fn run(plan: Plan, settings: Settings) -> Consortium {
  claim is_accounted_for(plan.holds, result.history, result.nodes)
  claim every node in result.nodes {
    node.config.policy.quorum == settings.quorum
      and node.config.policy.majority == settings.majority
      and node.config.sample_size == plan.libraries.size - 1
      and node.config.poll_interval == 24h * settings.poll_days
  }

  // A drill can't bypass a node's rules. No node is swapped for a new one, each hears only what the
  // links deliver, and the only damage, rulings and requests are those that were written.
  claim never uses Node.new except [Consortium.new]
  claim Consortium.new.calls.size <= 1
  claim before Node.receive(node, sender, message, _) {
    last Links.next_arrival returned some(arrived)
      and arrived == Envelope { sender, recipient: node.id, message }
  }

  claim before Node.decay(node, item, block, word) {
    any event in plan.events {
      event.action == :damage(CopyId { library: node.id, item }, block, word)
    }
  }

  claim before Node.apply_ruling(node, item, ruling, _) {
    any event in plan.events {
      calls_for(event.action, CopyId { library: node.id, item }, ruling)
    }
  }

  claim before Node.request_poll(node, item, _, _) {
    any event in plan.events {
      event.action == :instruct(CopyId { library: node.id, item }, :poll)
    }
  }

  config = Config {
    policy: Policy { quorum: settings.quorum, majority: settings.majority },
    sample_size: plan.libraries.size - 1,
    poll_interval: 24h * settings.poll_days,
  }

  ends_at = start_of_day(settings.days)
  var rehearsal = Rehearsal {
    consortium: Consortium(plan, config),
    links: Links(ends_at),
    down_until: List.filled(plan.libraries.size, start),
    rng: random.new(0),
  }

  for event in plan.events.sorted_by(event => event.at) {
    if event.at >= ends_at { break }

    rehearsal.run_until(event.at)
    rehearsal.carry_out(event)
  }

  rehearsal.run_until(ends_at)
  take rehearsal.consortium
}

fn Rehearsal.is_running(self, library: LibraryId) -> Bool { @now >= @down_until[Int(library)] }

fn Rehearsal.carry_out(edit self, event: Event) {
  match event.action {
    :damage(id, block, word) => @consortium.damage(id, block, word, @now)
    :crash(library, outage) => {
      @consortium.crash(library)
      @down_until[Int(library)] = max(@down_until[Int(library)], @now + outage)
    }
    :link(sender, recipient, delays) => @links.set_delays(sender, recipient, delays)
    :instruct(id, instruction) => @instruct(id, instruction, event.line)
  }
}

// An instruction is refused if its library is down, or if the node won't carry it out.
fn Rehearsal.instruct(edit self, id: CopyId, instruction: Instruction, line: Int) {
  // A request is listed once. If it's refused, as it is in an outage, nothing else changes.
  spec earlier = (old @consortium).history
  claim if instruction is :poll {
    (@is_running(id.library)
        and @consortium.history == earlier + [Entry { at: @now, id, outcome: :poll_requested }])
      or (@consortium.history == earlier + [Entry { at: @now, id, outcome: :refused(none, line) }]
        and differs_only_in_history(old @consortium, @consortium)
        and identical(self, Rehearsal { ..old self, consortium: @consortium }))
  }

  is_done = @is_running(id.library) and match instruction {
    :close(block) => @consortium.close(id, block, @now)
    :recatalog(edition) => @consortium.recatalog(id, edition, @now)
    :reverse(block) => @consortium.reverse(id, block, @now)
    :poll => @consortium.request_poll(id, @now, edit @rng)
  }

  if not is_done { @consortium.refuse(id, instruction.block(), line, @now) }
}

// Stops at the start of that hour, before its messages arrive.
fn Rehearsal.run_until(edit self, hour: Moment) {
  while @now < hour {
    @deliver_messages()
    for position in 0..@consortium.nodes.size {
      library = LibraryId(position)
      if not @is_running(library) { continue }
      for envelope in @consortium.tick(library, @now, edit @rng) { @links.send(envelope, @now) }
    }

    @now += 1h
  }
}

// A message that reaches a library that's down is gone.
fn Rehearsal.deliver_messages(edit self) {
  while @links.next_arrival(@now) is some(arrived) {
    if not @is_running(arrived.recipient) { continue }
    if @consortium.deliver(arrived, @now) is some(reply) { @links.send(reply, @now) }
  }
}
