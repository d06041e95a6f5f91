// Goes through the arrangements that the clues allow, a face at a time. Every search is this walk
// with a Goal of its own. One panorama's are in search.stet, and a survey's are in ballots.stet.

part proofs/walk

import ./arrangement { Tile }
import ./choices { Choices, continues, number_of, rank, ranks_by_first_difference, unchosen }
import ./options { Options }

// What a search is after. A start is the choices for the first few faces. The walk scores each
// start, drops those that the goal doesn't want, and has it keep the whole arrangements that are
// left. Only the first three functions run. The spec functions are the terms of their claims.
pub trait Goal {
  type Score   // How the faces that have been placed are doing.
  type Answer  // What has been kept so far.

  // Returns the score once `face` has been placed too.
  score(self, earlier: Self.Score, face: Size, choices: Choices) -> Self.Score
    proved require face < 6, @is_score(earlier, choices, face)
    claim every whole: Choices {
      if continues(whole, choices, face + 1) and @is_score(earlier, whole, face) {
        @is_score(result, whole, face + 1)
      }
    }

  // Whether to go on. A start may only be dropped if the answer is right without it.
  wants(self, score: Self.Score, answer: Self.Answer) -> Bool
    claim result or every whole: Choices {
      every placed in 0..=6 {
        if @is_score(score, whole, placed) and @awaits(answer, whole) { @settles(answer, whole) }
      }
    }

  // Takes in a whole arrangement, and loses nothing that was settled.
  keep(self, choices: Choices, score: Self.Score, edit answer: Self.Answer)
    proved require @is_score(score, choices, 6), @awaits(answer, choices), @wants(score, answer)
    claim every options: Options {
      if options.allow(choices) and @is_sound(old answer, options) { @is_sound(answer, options) }
    }
    claim every whole: Choices {
      if whole == choices or @settles(old answer, whole) { @settles(answer, whole) }
    }
    claim every later: Choices {
      if rank(choices) < rank(later) and @awaits(old answer, later) { @awaits(answer, later) }
    }

  // Whether this is the score of an arrangement's first `placed` faces.
  spec is_score(self, score: Self.Score, whole: Choices, placed: Int) -> Bool

  // Whether all that the answer says is true.
  spec is_sound(self, answer: Self.Answer, options: Options) -> Bool

  // Whether the answer takes account of an arrangement.
  spec settles(self, answer: Self.Answer, whole: Choices) -> Bool

  // Whether the answer is ready for an arrangement that the walk hasn't reached. A tally mustn't
  // have counted it yet, for example.
  spec awaits(self, answer: Self.Answer, whole: Choices) -> Bool
}

// Brings the answer up to date with every arrangement, starting from the score of no faces. They
// come in the order of `rank`, which depends only on the clues.
pub fn walk<G: Goal>(options: Options, goal: G, score: G.Score, edit answer: G.Answer) {
  proved require goal.is_sound(answer, options)
  proved require every whole: Choices { goal.is_score(score, whole, 0) }
  proved require every whole: Choices { goal.awaits(answer, whole) }
  claim goal.is_sound(answer, options)
  claim every whole: Choices {
    if options.allow(whole) { goal.settles(answer, whole) }
  }

  walk_from(Start {}, options, goal, score, edit answer)
}

// The first `placed` choices are made, and `used` has a bit for each of their tiles.
data Start { choices: Choices = unchosen, placed: Size = 0, used: Int = 0 }

fn Start.has_used(self, tile: Tile) -> Bool { @used & (1 << tile) != 0 }

// Returns the start that has the next of these choices too.
fn Start.then(self, choices: Choices) -> Start {
  require @placed < 6

  Start { choices, placed: @placed + 1, used: @used | (1 << choices[@placed].tile) }
}

// Tries each option for the next face.
fn walk_from<G: Goal>(
  start: Start,
  options: Options,
  goal: G,
  score: G.Score,
  edit answer: G.Answer,
) {
  require start.placed < 6
  proved require start.is_allowed(options), goal.is_sound(answer, options)
  proved require every whole: Choices {
    if start.begins(whole) { goal.is_score(score, whole, start.placed) }
  }

  proved require every whole: Choices {
    if start.leads_to(whole, options) { goal.awaits(answer, whole) }
  }

  decreases 6 - start.placed
  claim goal.is_sound(answer, options)
  claim every whole: Choices {
    if goal.settles(old answer, whole) or start.leads_to(whole, options) {
      goal.settles(answer, whole)
    }
  }

  claim every later: Choices {
    if goal.awaits(old answer, later) and start.is_before(later) { goal.awaits(answer, later) }
  }

  // Most options are dropped, so they share one copy of the choices.
  face = start.placed
  var choices = start.choices
  for i, option in options.by_face[face] {
    // What's been tried or dropped is settled, and the rest is still awaited.
    invariant start.begins(choices) and goal.is_sound(answer, options)
    invariant every whole: Choices {
      if goal.settles(old answer, whole) or start.has_tried(whole, options, i) {
        goal.settles(answer, whole)
      }
    }

    invariant every later: Choices {
      if goal.awaits(old answer, later) and start.has_ahead(later, options, i) {
        goal.awaits(answer, later)
      }
    }

    if start.has_used(option.tile) { continue }
    choices[face] = option
    proof tries_option(start, options, i, choices)
    next_score = goal.score(score, face, choices)
    if not goal.wants(next_score, answer) { continue }
    if face == 5 {
      goal.keep(choices, next_score, edit answer)
    } else {
      walk_from(start.then(choices), options, goal, next_score, edit answer)
    }
  }
}
