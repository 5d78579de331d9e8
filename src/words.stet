// Puts what's happening in a square into words.
import ./app { Notice }
import ./awards { Win }
import ./chain { Wave }
import ./hints { Advice }
import ./level { Goal }
import ./outlook
import ./person { Id, you }
import ./replay { Scene }
import ./sight
import ./square { Move, Square }

pub fn name(square: Square, id: Id) -> Text { square.level.cast[id].name }

// The name for the middle of a sentence.
fn object(square: Square, id: Id) -> Text {
  if id == you { "you" } else { name(square, id) }
}

// As in "Ada, Bruno and Cleo".
fn names(square: Square, ids: [Id]) -> Text {
  all = ids.map(id => name(square, id))
  if all.size < 2 { return all.join("") }
  "{all[..all.size - 1].join(", ")} and {all[all.size - 1]}"
}

// As in "1 step" and "1200 steps". The screen's other numbers have no commas either.
fn counted(count: Size, noun: Str) -> Text { "{count} {noun}{if count == 1 { "" } else { "s" }}" }

pub fn goal(square: Square, wanted: Goal) -> Text {
  match wanted {
    :get_wave(id) => "Make {name(square, id)} wave"
    :empty_bench => "Empty the bench"
    :distract(id) => "Distract {name(square, id)}"
    :stop_at_door(id) => "Stop {name(square, id)} on the mat"
    :reunite(a, b) => "Reunite {name(square, a)} & {name(square, b)}"
    :bring_together(a, b) => "Bring {name(square, a)} to {name(square, b)}"
  }
}

// Says who would claim the player's wave. `preview` is the square just after it.
pub fn aim(preview: Square, target: Id) -> Text {
  takers = preview.takers(you)
  outcome = if takers.is_empty() { "Nobody" } else { names(preview, takers) }
  "Wave to {name(preview, target)}? {outcome} would wave back."
}

pub fn view(square: Square, id: Id) -> Text {
  "{name(square, id)} can see a wave from anywhere that's marked +."
}

pub fn tip(square: Square) -> Text { "Tip: {square.level.tip}" }

pub fn notice(square: Square, given: Notice) -> Text {
  match given {
    :nobody_in_sight => "There's nobody in sight to wave to from here."
    :would_collar(bore) => "{name(square, bore)} would collar you there."
  }
}

pub fn hint(square: Square, given: Advice) -> Text {
  match given {
    :undo(moves) => "You can't get across from here. Press b to undo {counted(moves, "move")}."
    :distance(steps) => {
      over = square.steps + steps - square.level.par
      verdict = if over > 0 { "{over} over par" } else { "par" }
      "You can still get across, in {counted(steps, "more step")}. That's {verdict}."
    }
    :place(wave, first) if wave.steps_away > 0 => {
      plan = "Wave to {name(square, wave.target)} from the marked place, {counted(wave.steps_away, "step")} from now."
      move = first else return plan
      "{plan} First, {instruction(square, move).lower_ascii()}"
    }
    :place(wave, _) => instruction(square, :wave(wave.target))
    :move(move, _) => instruction(square, move)
  }
}

fn instruction(square: Square, move: Move) -> Text {
  match move {
    :walk(heading) => "Step {heading.name}."
    :wait => "Wait."
    :wave(id) => "Wave to {name(square, id)} now."
  }
}

// Says whom a wave was meant for, and who took it or was about to.
pub fn reveal_wave(scene: Scene) -> Text {
  Scene { square, wave, is_pending } = scene
  owner = if wave.by == you { "Your" } else { "{name(square, wave.by)}'s" }
  takers = square.takers(wave.by)
  mistaken = takers.filter(id => id != wave.meant_for)
  reception = if wave.meant_for == you {
    ""
  } else if takers.has(wave.meant_for) {
    ", who was {if is_pending { "about" } else { "right" }} to take it"
  } else {
    ", who {excuse(scene)}"
  }

  mistake = if mistaken.is_empty() {
    "Nobody took"
  } else if is_pending {
    "{names(square, mistaken)} {if mistaken.size == 1 { "was" } else { "were" }} about to take"
  } else {
    "{names(square, mistaken)} took"
  }

  "{owner} wave was meant for {object(square, wave.meant_for)}{reception}.\n{mistake} it by mistake."
}

// Why a wave wasn't answered by the person that it was meant for.
fn excuse(scene: Scene) -> Text {
  Scene { square, wave, is_pending } = scene
  id = wave.meant_for
  if not sight.can_see(square.level.ground, square.people[id], square.people[wave.by].at) {
    return "never saw it"
  }

  if square.has_answered(id, wave.by) { return "had already answered {object(square, wave.by)}" }
  rival = square.choice(id) else panic("somebody who could answer a wave answers one")
  "{if is_pending { "was about to choose" } else { "chose" }} {name(square, rival)}'s wave over it"
}

pub fn narration(square: Square, had_help: Bool) -> Text {
  if Win.of(square, had_help) is some(win) { return victory(square, win) }

  if square.captor() is some(bore) { return capture(square, bore) }
  chain = square.chain else {
    return if square.is_at_gate() {
      "You can't leave yet. You still have a wave to give."
    } else {
      square.level.story
    }
  }

  if square.is_hopeless() {
    return "The waving has died down, and you've had your one wave. Undo with u, or restart with r."
  }

  if chain.is_over() { return "The waving has died down. {prospects(square)}" }
  "{chain.in_air().map(wave => action(square, wave)).join(" ")} {doubts(square)}"
}

// What's left to do once the chain has ended. A wait may let a bore look back or two people block
// the way, so it's only suggested at the gate.
fn prospects(square: Square) -> Text {
  if not outlook.can_be_won(square) {
    return "You can't get across any more. Undo with u, or restart with r."
  }

  if square.has_every_goal() { return "Head for the gate." }
  if square.is_at_gate() { "Give them time." } else { "Give them room, and head for the gate." }
}

const anecdotes = [
  "Did I ever tell you about my gutters?",
  "Now, the interesting thing about the bypass...",
  "It all began with my other knee.",
  "I happen to have the holiday slides on me.",
  "People think that all gravel is the same.",
]

fn capture(square: Square, bore: Id) -> Text {
  anecdote = anecdotes[square.steps % anecdotes.size]
  "{name(square, bore)} has you by the sleeve. \"{anecdote}\"\nThere goes the afternoon. Undo with u, or restart with r."
}

fn victory(square: Square, win: Win) -> Text {
  verdict = match win {
    :in_par => "! Nobody could have done it in fewer."
    :over_par => "! It can be done in {square.level.par}."
    :with_help => ", with help."
  }

  "You're across, in {square.steps} steps{verdict}\nPress v to see whom each wave was meant for, or Enter to go on."
}

fn action(square: Square, wave: Wave) -> Text {
  if wave.by == you { return "You wave to {name(square, wave.meant_for)}." }
  if square.has_found_partner(wave.by)
      and wave.meant_for == level.partner(square.level.cast, wave.by) {
    return "{name(square, wave.by)} beams at {name(square, wave.meant_for)}!"
  }

  "{name(square, wave.by)} {verb(square, wave.by)} {object(square, wave.meant_for)}."
}

fn verb(square: Square, id: Id) -> Text {
  match square.level.cast[id].role {
    :sitter if not square.is_seated(id) => "is up, and waves at"
    :walker | :postman => "stops to wave at"
    else => "waves back at"
  }
}

fn doubts(square: Square) -> Text {
  takers = square.ids().filter(id => square.choice(id) is not none)
  if takers.is_empty() { return "Nobody is going to answer." }
  "{names(square, takers)} {if takers.size == 1 { "wonders" } else { "wonder" }}: was that for me?"
}
