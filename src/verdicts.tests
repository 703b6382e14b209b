import random
import ./fixtures { Letter, poll_of, usual_policy }
import ./names { digest_of }

// Judges a one-block item that the poller holds as "a".
fn verdict_of(votes: Str, policy: Policy = usual_policy) -> Verdict {
  judge(poll_of(votes.words().list()), policy, 0, digest_of("a"))
}

test "a peer's damage doesn't put a sound block in doubt" {
  expect verdict_of(each("a a a", "a a x", "a x a a y a a")) == :sound
}

test "dissent that's scattered is damage, and dissent that's shared may be an edition" {
  expect verdict_of("a a a a x y") == :sound
  expect verdict_of("a a a a x x") == :divided
  expect verdict_of("a x y") == :divided  // Half of the copies isn't most of them.
}

test "a strong majority outvotes the poller" {
  expect verdict_of(each("b b b", "x b b b b b b", "a b b b b b b")) == :outvoted(digest_of("b"))
}

test "odd peers don't count against a repair, if most copies match and no two of the rest do" {
  expect verdict_of(each("b b b b x", "x b b b", "x b b y b b")) == :outvoted(digest_of("b"))
  expect verdict_of(each("b b b x y", "b b b b b b x x", "b b b b a", "b b b b b a x")) == :divided
}

test "odd peers still count if the rest lack the majority or the quorum without them" {
  policy = each(Policy { quorum: 3, majority: 76 }, Policy { quorum: 4, majority: 75 })
  expect verdict_of("b b b x", policy) == :divided
}

test "a close result is divided" {
  expect verdict_of(each("a b b", "a b b b b b", "a a a a b b")) == :divided
}

test "peers who differ from the poller in different ways don't add up" {
  expect verdict_of(each("w x y z", "b b b c c c")) == :divided
}

test "fewer votes than the quorum decide nothing" {
  expect verdict_of(each("", "a a", "b b", "a b")) == :too_few
}

test "a majority that's smaller than the quorum decides nothing" {
  expect verdict_of("b b b x", Policy { quorum: 4, majority: 60 }) == :too_few
}

test "a majority of 100 never repairs, since the poller's own copy disagrees" {
  expect verdict_of("b b b b b b", Policy { quorum: 2, majority: 100 }) == :divided
}

type SmallQuorum = Int where 2 <= it <= 5

test "matches a tally by hand" (letters: List<Letter>, quorum: SmallQuorum, majority: Majority) {
  var tally = Map.of_pairs([(Letter.a, 1)])
  for letter in letters { tally.increment(letter) }
  leader = tally.entry_list().sorted_by(entry => -entry.value)[0]

  expected: Verdict = if letters.size < quorum {
    :too_few
  } else if tally[:a] > letters.count(letter => letter != :a)
      and tally.all((letter, count) => letter == :a or count == 1) {
    :sound
  } else if leader.value * 2 > letters.size + 1
      and tally.count((_, count) => count > 1) == 1
      and leader.value >= quorum
      and leader.value * 100 / (leader.value + 1) >= majority {
    :outvoted(digest_of(leader.key.name))
  } else if leader.value * 100 / (letters.size + 1) < majority {
    :divided
  } else if leader.key == :a {
    :sound
  } else if leader.value < quorum {
    :too_few
  } else {
    :outvoted(digest_of(leader.key.name))
  }

  votes = letters.map(letter => letter.name).join(" ")
  expect verdict_of(votes, Policy { quorum, majority }) == expected
}

type FewCopies = Int where 1 <= it <= 9

test "damage that the good copies take for random is repaired, if it would be on its own" (
  damaged: FewCopies,
  lead: FewCopies,
  seed: Int,
  quorum: SmallQuorum,
  majority: Majority,
) {
  policy = Policy { quorum, majority }
  good: List<Text> = List.filled(damaged + lead, "b")
  var copies = good + List.filled_by(damaged, number => "{number}"), rng = random.new(seed)
  rng.shuffle(edit copies)

  repair = Verdict.outvoted(digest_of("b"))
  is_repaired_alone = verdict_of(good.join(" "), policy) == repair
  for at, own in copies {
    peers = copies[..at] + copies[at + 1..]
    verdict = judge(poll_of(peers.map(letter => letter[..])), policy, 0, digest_of(own))
    if own == "b" {
      expect (verdict is :sound) == (peers.size >= quorum)
    } else {
      expect (verdict == repair) == is_repaired_alone
    }
  }
}
