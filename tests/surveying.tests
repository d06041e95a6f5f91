// Surveys small panoramas whose answers were worked out by hand.

import cubefaces { Clues, Face, Findings, Orientation, Placement, Survey, infer }
import ./pictures { painted }
import ./scenes { Scene, add_strip, clues, plain, surveyed, tiles_of, turned }

fn turns_of(face: Face) -> List<Placement> {
  Orientation.all[..4].map(orientation => Placement { face, orientation })
}

fn plain_is_found(backers: Int, dissenters: [Int], abstainers: Int = 0) -> Findings {
  Findings {
    verdict: :found,
    best: plain(),
    backers,
    panoramas: backers + dissenters.size,
    dissenters,
    abstainers,
    count: 1,
    candidates: plain().placements.map(each => [each]),
  }
}

fn is_plain_or_turned(findings: Findings) -> Bool {
  var candidates: List<List<Placement>> = plain().placements.map(each => [each])
  candidates[2].push(turned().placements[2])
  findings.count == 2 and findings.candidates == candidates and findings.uncertain_tiles() == [2]
}

test "a blank sky and a blank ground settle each other in a survey" {
  var survey = surveyed([:blank_sky])
  doubt = survey.ask(lead: 1)
  expect doubt.verdict == :ambiguous and doubt.count == 4
  expect doubt.uncertain_tiles() == [2] and doubt.candidates[2] == turns_of(:top)

  add_strip(edit survey, Scene.blank_ground.strip())
  expect survey.ask(lead: 1) == plain_is_found(2, [])
  expect survey.ask(lead: 1).uncertain_tiles().is_empty()
}

test "a larger lead lets in arrangements with fewer backers" {
  findings = surveyed([:blank_sky, :blank_ground]).ask(lead: 2)
  expect findings.verdict == :ambiguous and findings.best == plain() and findings.count == 7
  expect findings.uncertain_tiles() == [2, 3]
  expect findings.candidates[2] == turns_of(:top) and findings.candidates[3] == turns_of(:bottom)
}

test "a lead above the most backers lets in all that the clues allow" {
  findings = surveyed([:blank_sky, :blank_ground]).ask(lead: each(3, Int.max_value()))
  expect findings.verdict == :ambiguous and findings.best == plain() and findings.count == 98_304
  expect findings.uncertain_tiles() == [0, 1, 2, 3, 4, 5]
  expect findings.candidates.map(each => each.size) == [16, 16, 4, 16, 4, 16]
}

test "a dissenter is outvoted, and named" {
  dissenter = each(0, 1)
  var scenes: List<Scene> = [:clear, :clear]
  scenes.insert(dissenter, :top_turned)
  survey = surveyed(scenes)
  expect survey.ask(lead: 1) == plain_is_found(2, [dissenter])

  close = survey.ask(lead: 2)
  expect close.verdict == :ambiguous and is_plain_or_turned(close)
  expect close.best == plain() and close.backers == 2 and close.dissenters == [dissenter]
}

test "a large, deep picture has no more say than a small one" {
  small = Scene.top_turned.strip()
  large = painted(:gray16, 12 * 64, 2 * 64, (x, y) => [0, small.pixel(x / 64, y / 64)[0]])
  var survey = surveyed([:clear])
  add_strip(edit survey, large)
  add_strip(edit survey, Scene.clear.strip())
  for lead in [1, 2] {
    expect survey.ask(lead) == surveyed([:clear, :top_turned, :clear]).ask(lead)
  }
}

test "two drones split a survey, and the order of adding doesn't choose between them" {
  findings = surveyed([:clear, :clear, :top_turned, :top_turned]).ask(lead: 1)
  expect findings.verdict == :split and is_plain_or_turned(findings)
  expect findings.backers == 2 and findings.panoramas == 4
  expect [(plain(), [2, 3]), (turned(), [0, 1])].any(
    ((best, dissenters)) => findings.best == best and findings.dissenters == dissenters
  )

  expect surveyed([:top_turned, :top_turned, :clear, :clear]).ask(lead: 1).best == findings.best
}

test "blank panoramas back everything" {
  expect surveyed([Scene.clear] + List.filled(20, Scene.black)).ask(lead: 1)
    == plain_is_found(21, [], abstainers: 20)

  findings = surveyed([:clear, :top_turned, :black]).ask(lead: 1)
  expect findings.verdict == :split and is_plain_or_turned(findings)
  expect findings.backers == 2 and findings.panoramas == 3 and findings.abstainers == 1
}

test "panoramas that abstain count among the backers, and keep their numbers" {
  expect surveyed(List.filled(2, Scene.clear) + List.filled(20, Scene.black)).ask()
    == plain_is_found(22, [], abstainers: 20)
  expect surveyed([:black, :clear, :clear, :clear, :top_turned]).ask()
    == plain_is_found(4, [4], abstainers: 1)
}

test "a survey in which all abstain is ambiguous" {
  findings = surveyed([:black, :black, :black]).ask()
  expect findings.verdict == :ambiguous and findings.count == 98_304 and findings.abstainers == 3
}

test "among equals, the best guess has the lowest mismatch most often" {
  scenes: [Scene; 2] = each([:blank_sky, :faint_sky], [:faint_sky, :blank_sky])
  findings = surveyed(scenes).ask(lead: 1)
  expect findings.verdict == :ambiguous and findings.count == 4
  expect findings.uncertain_tiles() == [2] and findings.candidates[2] == turns_of(:top)
  expect findings.best == plain() and findings.backers == 2 and findings.panoramas == 2
  expect findings.dissenters.is_empty()
}

test "grain doesn't pick a turn for a sky that's flat throughout" {
  for scene in [Scene.blank_sky, :grainy_sky, :other_grain] {
    expect infer(tiles_of(scene.strip()), clues) is :ambiguous(_)
  }

  survey = surveyed(List.filled(20, Scene.blank_sky) + [:grainy_sky, :other_grain])
  findings = survey.ask()
  expect findings.verdict == :ambiguous and findings.count == 3
  expect findings.uncertain_tiles() == [2] and findings.candidates[2] == turns_of(:top)[..3]
  expect findings.best == turned() and findings.backers == 22 and findings.panoramas == 22
  expect findings.abstainers == 0

  hasty = survey.ask(lead: 1)
  expect hasty.verdict == :found and hasty.best == turned()
}

test "by default, two panoramas can be found and one can't" {
  expect surveyed([:clear, :clear]).ask() == plain_is_found(2, [])

  alone = surveyed([:clear])
  findings = alone.ask()
  expect findings.verdict == :ambiguous and findings.best == plain() and findings.count == 98_304
  expect alone.ask(lead: 1) == plain_is_found(1, [])
}

fn three_drones() -> List<Scene> {
  List.filled(6, Scene.clear)
    + List.filled(4, Scene.top_turned)
    + List.filled(4, Scene.top_half_turn)
}

test "black frames don't turn a split survey into a found one" {
  dissenters = [6, 7, 8, 9, 10, 11, 12, 13]
  expect surveyed(three_drones()).ask()
    == Findings { ..plain_is_found(6, dissenters), verdict: :split }
  expect surveyed(three_drones() + [:black, :nearly_black, :black]).ask()
    == Findings { ..plain_is_found(9, dissenters, abstainers: 3), verdict: :split }
}

test "a blank sky over visible ground counts toward the majority" {
  expect surveyed(three_drones() + List.filled(3, Scene.blank_sky)).ask()
    == plain_is_found(9, [6, 7, 8, 9, 10, 11, 12, 13])
}

test "a copy of a survey goes its own way" {
  var original = surveyed([:clear]), copied = copy original
  add_strip(edit original, Scene.clear.strip())
  add_strip(edit copied, Scene.top_turned.strip())
  expect original.ask() == plain_is_found(2, [])

  findings = copied.ask()
  expect findings.verdict == :split and findings.best == plain() and findings.count == 98_304
  expect findings.backers == 1 and findings.panoramas == 2
}

test "a front that's the top is refused, and so are an empty survey and a lead below 1" {
  expect Survey(Clues { front: 2, top: 2 }) fails :front_is_top

  var survey = Survey(clues)
  expect survey.ask() fails :empty_survey
  expect survey.ask(lead: 0) fails :empty_survey

  add_strip(edit survey, Scene.clear.strip())
  expect survey.ask(lead: 0) fails :lead_below_one(0)
  expect survey.ask(lead: Int.min_value()) fails :lead_below_one(_)
  expect survey.ask(lead: 1) == plain_is_found(1, [])
}
