// What's said of a pocket, on its tags in the picture and to a screen reader.
import ./rules/pocket { Pocket }

pub fn tally(pocket: Pocket) -> Text { "{pocket.held} of {pocket.capacity()}" }

pub fn next_label(next: Pocket) -> Text {
  room = "next room {next.capacity()}"
  if next.outlet() == :left { "← {room}" } else { "{room} →" }
}

pub fn describe(pocket: Pocket) -> Text {
  side = pocket.outlet().name
  if pocket.capacity() == 0 { return "A slope that leads {side}" }
  match pocket.kind {
    :fixed => "A ledge with {tally(pocket)}, which spills {side}"
    :shell => "A shell with {tally(pocket)}, which tips {side}"
    :guarded(_, _) => "A pufferfish's ledge with {tally(pocket)}, which spills {side} for now"
  }
}

pub fn describe_next(next: Pocket) -> Text {
  "Next: room for {next.capacity()}, spilling {next.outlet().name}"
}
