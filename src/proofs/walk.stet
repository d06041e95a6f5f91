// Words and lemmas for where the walk has got to.

part of walk

// Whether the options allow its choices, and `used` has just their tiles.
spec fn Start.is_allowed(self, options: Options) -> Bool {
  options.is_start(@choices, @placed) and 0 <= @used < 64 and every tile in 0..6 {
    (@used & (1 << tile) != 0) == any face in 0..@placed { @choices[face].tile == tile }
  }
}

spec fn Start.begins(self, whole: Choices) -> Bool { continues(whole, @choices, @placed) }

spec fn Start.leads_to(self, whole: Choices, options: Options) -> Bool {
  options.allow(whole) and @begins(whole)
}

// Whether all that it begins comes before some other choices.
spec fn Start.is_before(self, later: Choices) -> Bool {
  opaque

  @placed <= 6 and any face in 0..@placed {
    continues(later, @choices, face) and number_of(@choices[face]) < number_of(later[face])
  }
}

// Whether it leads to an arrangement by one of the first `count` options for the next face.
spec fn Start.has_tried(self, whole: Choices, options: Options, count: Int) -> Bool {
  @placed < 6
    and @leads_to(whole, options)
    and any i in 0..min(count, options.by_face[@placed].size) {
      options.by_face[@placed][i] == whole[@placed]
    }
}

// Whether an arrangement is still to come, once that many options have been tried.
spec fn Start.has_ahead(self, later: Choices, options: Options, count: Int) -> Bool {
  @is_before(later) or (@leads_to(later, options) and not @has_tried(later, options, count))
}

// What follows from giving the next face its option i.
proof fn tries_option(start: Start, options: Options, i: Int, choices: Choices) {
  require start.placed < 6, start.is_allowed(options), 0 <= i < options.by_face[start.placed].size
  require start.begins(choices), choices[start.placed] == options.by_face[start.placed][i]
  require not start.has_used(choices[start.placed].tile)

  next = start.then(choices)
  claim next.is_allowed(options)
  claim every whole: Choices {
    if next.begins(whole) {
      start.begins(whole) and (next.placed < 6 or whole == choices)
    }
  }

  claim every whole: Choices {
    start.has_tried(whole, options, i + 1)
      == (start.has_tried(whole, options, i) or next.leads_to(whole, options))
  }

  claim every whole: Choices {
    if next.leads_to(whole, options) { not start.has_tried(whole, options, i) }
  }

  claim every later: Choices {
    if start.has_ahead(later, options, i + 1) {
      next.is_before(later) and rank(choices) < rank(later)
    }
  } by {
    goes_in_order(start, options, i, choices, later)
  }
}

// All that goes by way of option i comes before all that's tried after it.
proof fn goes_in_order(start: Start, options: Options, i: Int, choices: Choices, later: Choices) {
  require start.placed < 6, 0 <= i < options.by_face[start.placed].size
  require start.begins(choices), choices[start.placed] == options.by_face[start.placed][i]

  next = start.then(choices)
  claim if start.has_ahead(later, options, i + 1) {
    next.is_before(later) and rank(choices) < rank(later)
  }

  prove every face in 0..6 {
    if continues(later, choices, face) and number_of(choices[face]) < number_of(later[face]) {
      rank(choices) < rank(later)
    }
  } by {
    ranks_by_first_difference(choices, later, face)
  }
}
