import ./format { Character, Format }
import ./wire { banner, characters_of, is_near, spoken }
import ../simulation { add_spikes }

data Outcome { finding: Finding?, characters: List<Character>, lost: Int }

// Searches through all of the samples, and only then takes what was found.
fn search_in(samples: [Bool]) -> Outcome {
  var history = History(), search = Search(100), inbox = Inbox(100)
  for is_high in samples {
    if is_high != history.current.is_high {
      search.earn(history.current.ticks)
      history.flip()
      search.note_edge(history)
    }

    history.hold(1)
    search.step(history)
  }

  finding = search.finding(8)
  if finding is some(found) { search.deliver(found.verdict.format, edit inbox) }

  var characters = List<Character>()
  while inbox.next() is some(delivery) {
    if delivery is :character(character) { characters.push(character) }
  }

  Outcome { finding, characters, lost: inbox.lost }
}

test "the speed and the format are found, and no character is missed" {
  format = each(Format.all)
  speed = each(8.0, 8.68, 52.08)
  outcome = search_in(spoken(banner, speed, format, gap: each(0, 2)))
  expect outcome.finding is some(found)
    and found.verdict.format == format
    and is_near(found.receiver.clock.period, speed, percent: 1.0)
  expect outcome.characters == characters_of(banner)
}

test "characters that there's no room to hold are counted as lost" {
  outcome = search_in(spoken(".".repeat(106) + "login: admin", 10.0))
  expect outcome.characters == characters_of(".".repeat(88) + "login: admin")
  expect outcome.lost == 18
}

test "joining in the middle of a character gives only real characters" {
  text = "abcdefghijklmnopqrstuvwxyz, and then some more words"
  format = each(Format.eight_none, Format.seven_even, Format.eight_odd)
  outcome = search_in(spoken(text, 10.0, format)[120 + 10 * each(0..20)..])
  expect outcome.finding?.verdict.format == format
  expect outcome.characters == characters_of(text.last_bytes(outcome.characters.size))
}

test "a bad frame starts the count again" {
  half = spoken("logout", 10.0)
  line_break = List.filled(200, false)
  expect search_in(half + half).finding is not none
  expect search_in(half + line_break + half).finding is none
}

test "hum isn't a console" {
  expect search_in(List.filled_by(20_000, i => i / 50 % 2 == 0)).finding is none
}

test "spikes aren't a console" {
  var samples = List.filled(30_000, true)
  add_spikes(edit samples, width: 10, spacing: each(40, 300), seed: 1)
  expect search_in(samples).finding is none
}

test "a console that's too fast for the timer isn't taken for a slower one" {
  expect search_in(spoken(banner.repeat(5), each(2.0, 3.0, 4.0, 4.34, 5.0, 6.0))).finding is none
}

test "a spike in the idle line before a slow typist doesn't cost the first character" {
  var samples = spoken("login: admin", 40.0, gap: 20)
  samples[300..305].fill(false)
  expect search_in(samples).characters == characters_of("login: admin")
}
