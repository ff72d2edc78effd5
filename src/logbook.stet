// Puts the night's events, and the guests' complaints, into words.
import extra/tui { Run, Style }
import ./boat { Crew, Kind }
import ./event { Complaint, Event }
import ./game { Entry }
import ./styles
import ./words

table footsteps(crew: Crew) -> Str {
  :family    => "with a stroller"
  :anglers   => "dripping bait"
  :old_salts => "in sea boots"
  :students  => "shushing loudly"
  :band      => "with a tuba"
  :revelers  => "in a conga line"
}

table racket(kind: Kind) -> Str {
  :dayboat   => "outboard screaming"
  :sloop     => "halyards clanging"
  :catamaran => "both engines roaring"
  :racer     => "skipper bellowing"
  :ketch     => "winches shrieking"
  :barge     => "diesel thumping"
  :schooner  => "to a rousing shanty"
}

fn complaint_text(event: Event, complaint: Complaint) -> Text {
  mover = event.mover()
  time = words.time(event.hour())
  cause = match event.action {
    :crossing => "{mover.name} crossed our deck at {time}, {footsteps(mover.crew)}"
    :departure => "{mover.name} left at {time}, {racket(mover.kind)}"
  }

  "{event.boats[complaint.place].name}: \"{cause}!\""
}

fn headline(entry: Entry) -> Text {
  event = entry.event
  name = event.mover().name
  match event.action {
    :crossing => "{name}'s crew comes home over {event.place.with_noun("deck", "decks")}."
    :departure if entry.gives_thanks => "{name} leaves well rested, with thanks."
    :departure => "{name} leaves without a wave."
  }
}

// The margin has the time of an event, or what a complaint cost.
fn line(margin: Str, text: Str, style: Style) -> Run {
  Run { text: "{margin.pad_start(5)} {text}", style }
}

pub fn heading(title: Str) -> Run { Run { text: " {title}", style: styles.strong } }

pub fn lines(entry: Entry) -> List<Run> {
  event = entry.event
  time = words.time(event.hour())
  var lines: List<Run> = [
    if entry.gives_thanks {
      line(time, "{headline(entry)} +1", styles.good)
    } else {
      line(
        time,
        headline(entry),
        if event.complaints.is_empty() { styles.muted } else { styles.plain },
      )
    },
  ]

  for complaint in event.complaints {
    lines.push(line("-{complaint.hours_lost}", complaint_text(event, complaint), styles.bad))
  }

  lines
}

pub fn tally(entries: [Entry]) -> Text {
  complaints = entries.sum(entry => entry.event.complaints.size)
  cost = entries.sum(entry => entry.event.cost())
  thanks = entries.count(entry => entry.gives_thanks)
  grumbles = if complaints == 0 {
    "Not one complaint"
  } else {
    "{complaints.with_noun("complaint", "complaints")} (-{cost})"
  }

  if thanks == 0 { return "{grumbles}." }
  "{grumbles}, and thanks from {thanks.with_noun("crew", "crews")} (+{thanks})."
}
