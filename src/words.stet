// Puts what's happening in a square into words.
import ./chain { Wave }
import ./level { Goal }
import ./person { Id, you }
import ./square { Square }

pub fn name(square: Square, id: Id) -> Text { square.level.cast[id].name }

// The name for the middle of a sentence.
fn object(square: Square, id: Id) -> Text {
  if id == you { "you" } else { name(square, id) }
}

// As in "Ada, Bruno and Cleo".
fn names(square: Square, ids: [Id]) -> Text {
  all = ids.map(id => name(square, id))
  if all.size < 2 { return all.join("") }
  "{all[..all.size - 1].join(", ")} and {all[all.size - 1]}"
}

pub fn goal(square: Square, wanted: Goal) -> Text {
  match wanted {
    :get_wave(id) => "Make {name(square, id)} wave"
  }
}

// Says who would claim the player's wave. `preview` is the square just after it.
pub fn aim(preview: Square, target: Id) -> Text {
  takers = preview.takers(you)
  outcome = if takers.is_empty() { "Nobody" } else { names(preview, takers) }
  "Wave to {name(preview, target)}? {outcome} would take it for their own."
}

pub fn narration(square: Square) -> Text {
  if square.is_won() {
    return "You're across, in {square.steps.with_noun("step", "steps")}!"
  }

  chain = square.chain else return square.level.story
  if chain.is_over() {
    if square.has_every_goal() { return "The waving has died down. Head for the gate." }
    return "The waving has died down, and you've had your one wave. Undo with u, or restart with r."
  }

  "{chain.in_air().map(wave => action(square, wave)).join(" ")} {doubts(square)}"
}

fn action(square: Square, wave: Wave) -> Text {
  if wave.by == you { return "You wave to {name(square, wave.meant_for)}." }
  "{name(square, wave.by)} waves back at {object(square, wave.meant_for)}."
}

fn doubts(square: Square) -> Text {
  takers = square.ids().filter(id => square.choice(id) is not none)
  if takers.is_empty() { return "Nobody is going to answer." }
  "{names(square, takers)} {if takers.size == 1 { "wonders" } else { "wonder" }}: was that for me?"
}
