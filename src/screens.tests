// Plays random weeks by key, and reads each screen back against the game. What a screen should say
// is worked out here, without the views or words.stet, so that a slip in those can't be in both.
import random
import ./app { App }
import ./arrivals { Schedule, Seed, schedule }
import ./boat { Boat, Night }
import ./clash { clash }
import ./event { Event }
import ./game { Berth, Entry, Game }
import ./keyboard { Player, down }
import ./logbook
import ./players { keys_for, make_move, random_move }
import ./quote { quote }
import ./reading {
  accounts_on, advice_on, caption_at, has_gap_above_advice, heading_on, hulls_at, morning_log_on,
  night_log_on, page_on, sign_at, squeezed, tally_on, waiting_list_on,
}

const days: List<Text> = [
  "Monday", "Tuesday", "Wednesday", "Thursday", "Friday", "Saturday", "Sunday", "Monday",
]

fn clock(hour: Int) -> Text { "{(hour + 11) % 12 + 1}{if hour < 0 { "pm" } else { "am" }}" }

fn meters(tenths: Int) -> Text { "{(F64(tenths) / 10.0).to_fixed(1)}m" }

fn depth(berth: Berth, night: Night) -> Int {
  if days[night] == "Saturday" { [11, 17, 22, 29][Int(berth)] } else { berth.usual_depth }
}

fn window(boat: Boat) -> Text {
  "{days[boat.last_night + 1].first_bytes(3)} {boat.earliest}-{boat.earliest + 2}"
}

fn costs(least: Int, most: Int) -> Text {
  if least < most { "costs {least}-{most}" } else { "costs {most}" }
}

fn check_heading(screen: Str, game: Game) {
  when = match game.phase {
    :evening | :night => "{days[game.night]} {game.phase.name}"
    :morning | :over => "{days[game.night + 1]} morning"
  }

  is_low_tide = days[game.night] == "Saturday" and game.phase is not :over
  night = if is_low_tide { "low tide night 6/7" } else { "night {game.night + 1} of 7" }
  cells = List.filled_by(12, at => if game.goodwill() > 5 * at { "█" } else { "░" })
  expect squeezed(heading_on(screen))
    == "{when} {night} Fees ${game.fees.with_commas()} Goodwill {game.goodwill()} {cells.join("")}"

  // Two spaces or more come before each part but the first.
  for start in ["low tide", "night {game.night + 1}", "Fees", "Goodwill"] {
    expect heading_on(screen).count(start) == heading_on(screen).count("  {start}")
  }
}

// The two rows of a boat in the picture, between these marks.
fn hull(boat: Boat, marks: [Str; 4] = ["", "◣", "", "◤"]) -> List<Text> {
  [
    "{marks[0]} {boat.name} {boat.kind.tons}t {marks[1]}",
    "{marks[2]} ☾{clock(boat.crew.bedtime)} {window(boat)} {marks[3]}",
  ]
}

// Expects the berth's sign, these rows outward from it, and then open water.
fn check_strip(screen: Str, berth: Berth, night: Night, hulls: [Text]) {
  expect sign_at(screen, berth) == "{Int(berth) + 1} {berth.title} {meters(depth(berth, night))}"
  for row, drawn in hulls_at(screen, berth) {
    expected = hulls.get(row) else ""
    expect drawn.replace(" ", "") == expected.replace(" ", "")
  }
}

// The outermost place with no lighter boat inside it, unless she's been moved in from there.
fn offered_place(app: App, berth: Berth) -> Size {
  tons = app.game.queue[app.choice].kind.tons
  app.game.raft(berth).boats.count(other => other.kind.tons >= tons)
    - if berth == app.berth { app.steps_in } else { 0 }
}

fn check_picture(screen: Str, app: App) {
  for berth in Berth.all {
    raft = app.game.raft(berth)
    var hulls = raft.boats.map(boat => hull(boat))
    if berth == app.berth
        and app.game.queue.get(app.choice) is some(boat)
        and raft.refusal(boat, app.game.night) is none {
      hulls.insert(offered_place(app, berth), hull(boat, ["┌", "╮", "└", "╯"]))
    }

    check_strip(screen, berth, app.game.night, hulls.flat_map(lines => lines))
  }
}

// A boat has a ! if it complained. A crossing leaves a trail as far as the crew's own boat.
fn hulls_during(event: Event) -> List<Text> {
  var hulls = List<Text>()
  for place, boat in event.boats {
    alarm = if event.complaints.any(complaint => complaint.place == place) { "!" } else { "" }
    (upper, lower) = match event.action {
      :crossing if place < event.place => (":", ":")
      :crossing if place == event.place => ("☻", "")
      else => ("", "")
    }

    hulls.append(hull(boat, ["{alarm}{upper}", "◣", lower, "◤"]))
  }

  hulls
}

fn log_of(game: Game, night: Night) -> List<Text> {
  discounts = game.discounts_given(night).map(given => {
    " dusk {given.shifted} gets $10 off, for being shifted to let {given.arrival} in."
  })

  entries = game.log.filter(entry => entry.night == night)
  discounts + entries.flat_map(entry => logbook.lines(entry)).map(line => line.text)
}

// Expects the end of tonight's log, on as many of these rows as it needs.
fn check_log(rows: [Text], game: Game) {
  lines = log_of(game, game.night)
  for row, line in lines.last_items(rows.size) { expect rows[row].starts_with(line) }

  expect rows.count(row => not row.is_blank()) == min(lines.size, rows.size)
}

// The words under a raft, and the lines that explain them once it's selected.
fn caption_and_advice(game: Game, berth: Berth, boat: Boat, place: Size) -> (Text, List<Text>) {
  raft = game.raft(berth).boats
  for night in game.night..=boat.last_night {
    if boat.draft <= depth(berth, night) { continue }

    water = meters(depth(berth, night))
    why = if night > game.night {
      "there'll be only {water} here at Saturday's low tide"
    } else if days[night] == "Saturday" {
      "there's only {water} here at tonight's low tide"
    } else {
      "there's only {water} here"
    }

    return ("too shallow", ["{boat.name} draws {meters(boat.draft)}, and {why}."])
  }

  if raft.size == 5 {
    return ("full", ["More than 5 boats in a raft would block the fairway."])
  }

  pairs =
    List.filled_by(raft.size, at => if at < place { (raft[at], boat) } else { (boat, raft[at]) })
  var troubles = pairs.flat_map(((inner, outer)) => trouble(inner, outer, game, false))
  if troubles.size > 4 {
    troubles = pairs.flat_map(((inner, outer)) => trouble(inner, outer, game, true))
  }

  if troubles.is_empty() {
    return ("all quiet", ["{boat.name} wouldn't wake anyone who's here now, or be woken by them."])
  }

  woken = game.log.flat_map(entry => {
    entry.event.complaints.map(complaint => entry.event.boats[complaint.place].name)
  })

  boats = raft[..place] + [boat] + raft[place..]
  quoted = quote(boats, place, game.night, woken)
  var at_stake = List<Text>()
  for at, is_at_stake in quoted.risks_thanks {
    if is_at_stake { at_stake.push(boats[at].name) }
  }

  if not at_stake.is_empty() { troubles.push("Thanks at stake: {at_stake.join(", ")}.") }
  (costs(quoted.least, quoted.most), troubles)
}

fn trouble(inner: Boat, outer: Boat, game: Game, is_brief: Bool) -> List<Text> {
  sleep = clash(inner, outer, game.night)
  nights = min(inner.last_night, outer.last_night) - game.night + 1
  crossings = nights * max(outer.crew.bedtime - inner.crew.bedtime, 0)
  (least, most) = (sleep.least() - crossings, sleep.most() - crossings)
  wakes = if least == 0 { "may wake" } else { "wakes" }
  if is_brief and crossings > 0 and most > 0 {
    hours = costs(least, most).trim_prefix("costs ")
    return [
      "{outer.name}'s crossing wakes {inner.name} ({crossings}), who {wakes} them leaving ({hours}).",
    ]
  }

  var lines = List<Text>()
  if crossings > 0 {
    lines.push(
      "{outer.name}'s crew crosses at {clock(outer.crew.bedtime)} and wakes {inner.name} (costs {crossings})."
    )
  }

  if most > 0 {
    lines.push(
      "{inner.name} leaves {window(inner)}am and {wakes} {outer.name} ({costs(least, most)})."
    )
  }

  lines
}

fn check_captions(screen: Str, app: App) {
  boat = app.game.queue[app.choice]
  for berth in Berth.all {
    place = offered_place(app, berth)
    var (caption, _) = caption_and_advice(app.game, berth, boat, place)
    if app.game.raft(berth).refusal(boat, app.game.night) is none
        and app.game.price(berth, place) > 0 {
      caption.add(", ${app.game.price(berth, place)}")
    }

    expect caption_at(screen, berth) == if berth == app.berth { "▲ {caption} ▲" } else { caption }
  }

  var (_, advice) = caption_and_advice(app.game, app.berth, boat, offered_place(app, app.berth))
  if app.game.rafts.all(raft => raft.refusal(boat, app.game.night) is not none) {
    advice.push("No raft can take {boat.name} tonight. Press x to send the boat on.")
  }

  // There's a blank row above the advice, unless it needs all five.
  expect advice_on(screen) == advice
  expect has_gap_above_advice(screen) == (advice.size < 5)
}

fn check_waiting_list(screen: Str, app: App) {
  var expected: List<Text> = ["Waiting Size Draft Crew Bedtime Leaves Pays"]
  for choice, boat in app.game.queue.first_items(3) {
    expected.push(
      (if choice == app.choice { "► " } else { "" })
        + "{boat.name} {boat.kind.tons}t {boat.kind.name} {meters(boat.draft)}"
        + " {boat.crew.name.replace("_", " ")} {clock(boat.crew.bedtime)} {window(boat)}am"
        + " ${boat.kind.fee} ×{boat.last_night - app.game.night + 1}"
    )
  }

  if app.game.queue.size > 3 {
    expected.push("and {app.game.queue.size - 3} more on the way in")
  }

  expect waiting_list_on(screen) == expected
}

fn check_evening(screen: Str, app: App) {
  check_heading(screen, app.game)
  check_picture(screen, app)
  check_captions(screen, app)
  check_waiting_list(screen, app)
}

// Makes a random move by key, after a look at any one raft.
fn play_a_boat(edit player: Player, edit rng: random.Rng) {
  move = random_move(player.app.game, edit rng)
  check_evening(player.press(down.repeat(move?.choice else 0) + "{rng.between(1, 4)}"), player.app)

  made = move else {
    _ = player.press("x")
    return
  }

  check_evening(player.press(keys_for(player.app.game, made)), player.app)
  var expected = copy player.app.game
  make_move(edit expected, made)
  _ = player.press(" ")
  expect player.app.game == expected
}

// Looks at each event once its crew is aboard, or before its boat has begun to slide out.
fn watch_the_night(edit player: Player) {
  dusk = player.press("")
  check_picture(dusk, player.app)
  check_log(night_log_on(dusk), player.app.game)
  player.app.game.advance()
  while player.app.game.phase is :night {
    entry = player.app.game.log.last() else panic("nothing happened")
    player.app.beat = if entry.event.action is :crossing { 5 } else { 0 }
    screen = player.press("")
    check_heading(screen, player.app.game)
    check_log(night_log_on(screen), player.app.game)
    for berth in Berth.all {
      at_rest = player.app.game.raft(berth).boats.flat_map(boat => hull(boat))
      check_strip(
        screen,
        berth,
        player.app.game.night,
        if berth == entry.berth { hulls_during(entry.event) } else { at_rest },
      )
    }

    player.app.game.advance()
  }
}

fn read_the_morning_report(edit player: Player) {
  (screen, game) = (player.press(""), player.app.game)
  check_heading(screen, player.app.game)
  check_picture(screen, player.app)
  check_log(morning_log_on(screen), game)
  expect squeezed(tally_on(screen))
    == logbook.tally(game.log.filter(entry => entry.night == game.night))

  _ = player.press("\r")
}

// The logbook opens at its end, and has a heading for each night when something happened.
fn read_the_logbook(edit player: Player) {
  var lines = List<Text>()
  for night in 0..7 {
    logged = log_of(player.app.game, night)
    if not logged.is_empty() { lines.push(" {days[night]} night") }
    lines.append(logged)
  }

  page = page_on(player.press("l"))
  for row, line in lines.last_items(page.size) { expect page[row].starts_with(line) }
  _ = player.press("l")
}

fn gossip(entry: Entry) -> Text {
  event = entry.event
  day = days[entry.night + if event.hour() < 0 { 0 } else { 1 }]
  "They're still talking about {event.mover().name}'s {event.action.name} at {clock(event.hour())} on {day}."
}

fn ceiling_of(evenings: Schedule) -> Int {
  var total = 150
  for arrives, boats in evenings {
    for boat in boats {
      stay = List.filled_by(boat.last_night - arrives + 1, nights => arrives + nights)
      if Berth.all.any(berth => stay.all(night => boat.draft <= depth(berth, night))) {
        total += stay.sum(_ => boat.kind.fee) + 5
      }
    }
  }

  total
}

const ranks: List<(Int, Text)> = [
  (1400, "Dockhand"),
  (2000, "Berthing Master"),
  (2500, "Harbormaster"),
  (2800, "Harbor Legend"),
]

// The lines that end a verdict: a goal that's within the ceiling, and the first rank that isn't.
fn prospects(score: Int, ceiling: Int) -> List<Text> {
  var lines = List<Text>()
  if ranks.first_where(rank => score < rank.0 <= ceiling) is some((least, title)) {
    lines.push("A score of {least.with_commas()} makes a {title}.")
  }

  if ranks.first_where(rank => rank.0 > ceiling) is some((_, title)) {
    lines.push("This week can't score over {ceiling.with_commas()}, so it makes no {title}.")
  }

  lines
}

fn read_the_accounts(edit player: Player, evenings: Schedule) {
  (screen, game) = (player.press(""), player.app.game)
  check_heading(screen, game)
  expect page_on(screen)[0].contains(" Week {player.app.seed} ")

  lines = accounts_on(screen)
  goodwill = game.goodwill()
  expect lines.has("Fees {game.fees.with_commas()}")
  expect lines.has("Goodwill, {goodwill} × 5 {goodwill * 5}")
  expect lines.has("Score {(game.fees + goodwill * 5).with_commas()}")
  expect lines.has(logbook.tally(game.log))
  expect lines.has("You sent {game.sent_away.with_noun("boat", "boats")} away.")
  expect (lines[0] == "You're dismissed.") == (goodwill <= 0)

  (score, ceiling) = (game.fees + goodwill * 5, ceiling_of(evenings))
  verdict_end = lines.find("Fees {game.fees.with_commas()}") else panic("it has no fees")
  expect score <= ceiling
  expect lines[2..verdict_end] == if goodwill > 0 { prospects(score, ceiling) } else { [] }

  dollars_off = 10 * List.filled_by(7, night => game.discounts_given(night).size).sum()
  expect lines.filter(line => line.contains("discount")).join("")
    == if dollars_off > 0 { "${dollars_off} went in discounts." } else { "" }

  // Of two events that cost the most, either may be remembered. The sentence may wrap.
  most = game.log.map(entry => entry.event.cost()).max() else 0
  worst = game.log.filter(entry => entry.event.cost() == most)
  expect (most > 0) == worst.any(entry => lines.join(" ").ends_with(gossip(entry)))
}

test "every screen of a week tells the truth" (seed: Seed, player_seed: u8) {
  var player = Player.new(App.new(seed)), rng = random.new(player_seed)
  while player.app.game.phase is not :over {
    while player.app.game.phase is :evening { play_a_boat(edit player, edit rng) }
    watch_the_night(edit player)
    read_the_morning_report(edit player)
  }

  read_the_logbook(edit player)
  read_the_accounts(edit player, schedule(seed))
}

// Few real weeks have a ceiling below any rank, so these have only some of each evening's boats.
test "the accounts of a lean week set no goal above its ceiling" (seed: Seed, player_seed: u8) {
  for most_boats in 1..=11 {
    var evenings = schedule(seed), rng = random.new(player_seed)
    for edit boats in evenings { boats.truncate(most_boats) }

    var game = Game.new(evenings)
    while game.phase is not :over {
      while game.phase is :evening { make_move(edit game, random_move(game, edit rng)) }
      game.finish_night()
      game.leave_morning()
    }

    var player = Player.new(App { seed, game })
    read_the_accounts(edit player, evenings)
  }
}
