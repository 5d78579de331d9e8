// A chain of waves: who takes which wave for their own, and answers it.
import ./ground { Ground }
import ./person { Id, Person, you }
import ./sight

// Every wave but the player's is an answer, and is meant for the person who is being answered.
pub data Wave { by: Id, meant_for: Id }

// `waves` has every wave so far, in order, and those from `first_in_air` on are still in the air.
// A beat is one round of answers. `crowd` is the number of people, including the player.
pub type Chain {
  pub readonly crowd: Size,
  pub readonly waves: List<Wave>,
  pub readonly first_in_air: Size,
  pub readonly beats: Size,
}
  // Nobody answers the same person twice.
  claim @waves.all_distinct(wave => wave)
  // The player waves once, at the start.
  claim @waves.size > 0 and every i in 0..@waves.size { (@waves[i].by == you) == (i == 0) }
  claim every wave in @waves { wave.by < @crowd and wave.meant_for < @crowd }
  // Nobody has two waves in the air, and those that are there are in the order of the cast.
  claim every j in @first_in_air..@waves.size {
    every i in @first_in_air..j { @waves[i].by < @waves[j].by }
  }
  // Each beat uses up at least one wave.
  claim @beats <= @first_in_air <= @waves.size

// Every chain ends, however people move or turn between its beats. `advance` counts a beat
// whenever the chain isn't over, and this is a limit on that count.
pub proof fn every_chain_ends(chain: Chain) {
  claim chain.beats <= chain.crowd * chain.crowd

  pigeonhole_in_range(
    chain.waves,
    wave => wave.by * chain.crowd + wave.meant_for,
    0,
    chain.crowd * chain.crowd,
  )
}

pub fn Chain.new(crowd: Size, meant_for: Id) -> Chain {
  require you < meant_for < crowd

  Chain { crowd, waves: [Wave { by: you, meant_for }], first_in_air: 0, beats: 0 }
}

pub fn Chain.in_air(self) -> [Wave] { @waves[@first_in_air..] }

pub fn Chain.is_over(self) -> Bool { @first_in_air == @waves.size }

// Returns whether this person sees the wave, thinks it's for them, and is still free to answer it.
fn Chain.could_answer(self, ground: Ground, people: [Person], id: Id, wave: Wave) -> Bool {
  from = people[wave.by].at
  id != you
    and sight.is_aimed_at(from, people[wave.meant_for].at, people[id].at)
    and sight.can_see(ground, people[id], from)
    and not @waves.has(Wave { by: id, meant_for: wave.by })
}

// Returns whose wave this person will answer at the next beat.
pub fn Chain.choice(self, ground: Ground, people: [Person], id: Id) -> Id? {
  // Whoever could answer a wave does.
  claim (result is not none) == any wave in @in_air() { @could_answer(ground, people, id, wave) }
  claim if result is some(waver) {
    any wave in @in_air() { wave.by == waver and @could_answer(ground, people, id, wave) }
  }

  claim if result is some(waver) {
    id != you and waver < @crowd and not @waves.has(Wave { by: id, meant_for: waver })
  }

  // Nobody answers a wave that they can't see, or that isn't aimed their way.
  claim if result is some(waver) {
    sight.can_see(ground, people[id], people[waver].at) and any wave in @in_air() {
      wave.by == waver
        and sight.is_aimed_at(people[waver].at, people[wave.meant_for].at, people[id].at)
    }
  }

  // They choose the nearest.
  claim if result is some(waver) {
    every wave in @in_air() {
      if @could_answer(ground, people, id, wave) {
        people[id].at.distance_squared(people[waver].at)
          <= people[id].at.distance_squared(people[wave.by].at)
      }
    }
  }

  // In a tie, they choose whoever is first in the cast.
  claim if result is some(waver) {
    every wave in @in_air() {
      if wave.by < waver and @could_answer(ground, people, id, wave) {
        people[id].at.distance_squared(people[waver].at)
          < people[id].at.distance_squared(people[wave.by].at)
      }
    }
  }

  candidates = @in_air().filter(wave => @could_answer(ground, people, id, wave))
  candidates.min_by(wave => people[id].at.distance_squared(people[wave.by].at))?.by
}

// Replaces the waves in the air with the answers to them. Everybody chooses at the same moment.
pub fn Chain.advance(edit self, ground: Ground, people: [Person]) {
  require people.size == @crowd

  claim @crowd == old @crowd
  claim @beats == old @beats + if (old self).is_over() { 0 } else { 1 }

  // No wave is forgotten.
  claim @waves == old @waves + @in_air()

  // The new waves are just the answers that people chose, one each.
  claim every wave in @in_air() {
    (old self).choice(ground, people, wave.by) == some(wave.meant_for)
  }

  claim every id in 0..@crowd {
    if (old self).choice(ground, people, id) is some(waver) {
      @in_air().has(Wave { by: id, meant_for: waver })
    }
  }

  if @is_over() { return }
  answers = @answers(ground, people)
  @first_in_air = @waves.size
  @waves.extend(answers)
  @beats += 1
}

fn Chain.answers(self, ground: Ground, people: [Person]) -> List<Wave> {
  claim result.all_distinct(wave => wave)
  claim every j in 0..result.size {
    every i in 0..j { result[i].by < result[j].by }
  }

  claim every wave in result {
    wave.by != you and wave.by < @crowd and wave.meant_for < @crowd and not @waves.has(wave)
  }

  claim every wave in result { @choice(ground, people, wave.by) == some(wave.meant_for) }
  claim every id in 0..@crowd {
    if @choice(ground, people, id) is some(waver) { result.has(Wave { by: id, meant_for: waver }) }
  }

  var answers = List<Wave>()
  for id in 0..@crowd {
    invariant every wave in answers { wave.by < id }

    if @choice(ground, people, id) is some(waver) {
      answers.push(Wave { by: id, meant_for: waver })
    }
  }

  answers
}
