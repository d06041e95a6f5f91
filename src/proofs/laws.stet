// Lemmas for the laws of inference and surveys.

part of cubefaces

spec fn best_of(answer: Inference) -> Arrangement {
  match answer {
    :found(only) => only
    :ambiguous(doubt) => doubt.best
  }
}

// If every panorama backs the truth, every one backs the best guess too.
proof fn all_back_the_best(survey: Survey, best: Arrangement, truth: Arrangement) {
  require tell_of(survey.clues, truth), survey.is_best_guess(best)
  require every squares in survey.panoramas() {
    every other: Arrangement {
      100 * seams.mismatch_of(squares, truth)
        <= (100 + survey.clues.tolerance_percent) * seams.mismatch_of(squares, other)
    }
  }

  claim survey.clues.allow(truth)
  claim survey.backers(best) == survey.backers(truth) == survey.panoramas().size
  claim every squares in survey.panoramas() { survey.clues.backs(squares, best) }

  prove every squares in survey.panoramas() { survey.clues.backs(squares, truth) }
}

proof fn rivals_have_mirror_images(squares: Tiles, clues: Clues, answer: Inference) {
  require clues.leave_mirroring_open(), answer.is_right(squares, clues)
  claim answer is :ambiguous(doubt) and have_mirror_images(doubt.candidates)

  best = best_of(answer)
  allows_mirror_image(clues, best)
  seams.mirror_image_fits_alike(squares, best)
  seams.is_not_negative(squares, best)
  if answer is :ambiguous(doubt) {
    prove every one: Arrangement {
      if clues.is_rival(squares, best, one) {
        every tile in 0..6 {
          doubt.candidates[tile].has(one.placements[tile].mirror_image())
        }
      }
    } by {
      // The mirror image is allowed too, and fits as well.
      allows_mirror_image(clues, one)
      seams.mirror_image_fits_alike(squares, one)
      prove clues.is_rival(squares, best, one.mirror_image())
    }
  }
}

proof fn contenders_have_mirror_images(survey: Survey, lead: Int, findings: Findings) {
  require survey.clues.leave_mirroring_open(), lead >= 1
  require survey.is_best_guess(findings.best), findings.have_contenders(survey, lead)
  claim findings.count > 1 and have_mirror_images(findings.candidates)
  claim not findings.best.placements[survey.clues.front].orientation.is_mirrored

  allows_mirror_image(survey.clues, findings.best)
  supports_mirror_image(survey, findings.best)
  tries_unmirrored_front_first(survey.clues, findings.best)
  prove every one: Arrangement {
    if survey.is_contender(findings.best, lead, one) {
      every tile in 0..6 {
        findings.candidates[tile].has(one.placements[tile].mirror_image())
      }
    }
  } by {
    supports_mirror_image(survey, one)
  }
}

// Those that abstain back all that's allowed, so a majority can be worked out from the totals.
proof fn leaves_out_abstainers(survey: Survey, one: Arrangement) {
  (clues, panoramas) = (survey.clues, survey.panoramas())
  voters = panoramas.size - survey.abstainers()
  claim panoramas.count(each => not clues.abstains(each)) == voters
  claim has_majority(survey, one)
    == (clues.allow(one) and 2 * (survey.backers(one) - survey.abstainers()) > voters)

  prove panoramas.count(each => not clues.abstains(each) and clues.backs(each, one))
    == if clues.allow(one) { survey.backers(one) - survey.abstainers() } else { 0 }
}

// A winner always has another arrangement to beat, and that has at least the abstainers' backing.
proof fn abstainers_back_another(survey: Survey, one: Arrangement) {
  claim if survey.clues.allow(one) {
    any other: Arrangement { survey.clues.allow(other) and other != one }
  }

  claim every other: Arrangement {
    if survey.clues.allow(other) { survey.backers(other) >= survey.abstainers() }
  }

  if survey.clues.allow(one) { allows_another(survey.clues, one) }
}

// If anything has a majority, the best guess has.
proof fn majority_goes_to_best(survey: Survey, best: Arrangement) {
  require survey.is_best_guess(best)
  claim every other: Arrangement {
    if has_majority(survey, other) { has_majority(survey, best) }
  } by {
    leaves_out_abstainers(survey, best)
    leaves_out_abstainers(survey, other)
  }
}

// Each backer that one arrangement has more than another is a panorama that rules the other out.
proof fn leads_by_ruling_out(survey: Survey, best: Arrangement) {
  (clues, panoramas) = (survey.clues, survey.panoramas())

  require clues.allow(best)

  claim any other: Arrangement { clues.allow(other) and other != best }
  claim every other: Arrangement {
    panoramas.count(each => clues.backs(each, best) and not clues.backs(each, other))
      >= survey.backers(best) - survey.backers(other)
  }

  allows_another(clues, best)
}

proof fn order_keeps_best(a: Survey, first: Arrangement, b: Survey, second: Arrangement) {
  require a.clues == b.clues, is_permutation(a.panoramas(), b.panoramas())
  require a.is_best_guess(first), b.is_best_guess(second)
  claim first == second and every other: Arrangement { a.backers(other) == b.backers(other) }

  // Both surveys give each arrangement the same counts.
  prove every other: Arrangement {
    a.backers(other) == b.backers(other) and a.lowest_in(other) == b.lowest_in(other)
  }

  // If their best guesses differed, each would have to beat the other.
  prove not (a.prefers(first, second) and b.prefers(second, first))
}

// A panorama that abstains gives one more backer to everything that the clues allow.
proof fn abstainer_adds_one(
  a: Survey,
  first: Arrangement,
  b: Survey,
  second: Arrangement,
  squares: Tiles,
) {
  require a.clues == b.clues, identical(b.panoramas(), a.panoramas() + [squares])
  require a.clues.abstains(squares), a.is_best_guess(first), b.is_best_guess(second)
  claim every other: Arrangement {
    if a.clues.allow(other) { b.backers(other) == a.backers(other) + 1 }
  }

  claim b.backers(second) == a.backers(first) + 1
}

// With one panorama and a lead of 1, the contenders are the rivals of its best arrangement.
proof fn contenders_are_rivals(
  survey: Survey,
  guess: Arrangement,
  squares: Tiles,
  best: Arrangement,
) {
  clues = survey.clues

  require identical(survey.panoramas(), [squares]), clues.is_best(squares, best)
  require survey.is_best_guess(guess), survey.backers(guess) >= 1

  claim survey.backers(guess) == 1
  claim clues.is_rival(squares, best, guess) and clues.is_rival(squares, best, best)
  claim every other: Arrangement {
    survey.is_contender(guess, 1, other) == clues.is_rival(squares, best, other)
  }

  // Each rival has the one backer, and nothing else has any.
  prove every other: Arrangement {
    survey.backers(other) == Int(clues.is_rival(squares, best, other))
  } by {
    backs_rivals(clues, squares, best, other)
  }
}
