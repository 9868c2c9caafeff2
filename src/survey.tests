import ./model
import ./samples { add_device, add_network, generated, join, names, patched_site, site, triangle }

fn lit(diagram: Diagram, position: Size) -> Survey {
  of_network(diagram, elect(diagram), diagram.networks[position])
}

test "a spare that allows the network protects both links of a ring" {
  survey = lit(triangle(), 0)
  expect survey.statuses == [:carrying, :carrying, :backup, :carrying]
  expect survey.rescues.map(rescue => rescue.cable) == [0, 1] and survey.risks.is_empty()
}

test "a spare that lacks it protects neither" {
  survey = lit(triangle(), 1)
  expect survey.statuses == [:carrying, :carrying, :misfit, :carrying]
  expect survey.risks.map(trial => trial.cable) == [0, 1] and survey.rescues.is_empty()
}

test "a good spare that the switches wouldn't choose is no backup" {
  var diagram = triangle()
  join(edit diagram, "east", "west", speed: :megabit_100)
  expect lit(diagram, 1).statuses[4] == :idle

  diagram.set_cut(each(0, 1), true)
  expect lit(diagram, 1).statuses[2] == :blocking and lit(diagram, 1).statuses[4] == :passed_over
}

test "a cable beyond the network's reach isn't lit" {
  var diagram = triangle()
  diagram.set_cut(0, true)
  expect lit(diagram, 1).statuses == [:cut, :carrying, :blocking, :active]
}

test "a device's cable is tried if the device has another, or is the source" {
  var diagram = triangle()
  add_device(edit diagram, "server")
  join(edit diagram, "core", "server")
  join(edit diagram, "core", "pump", "20", "20")
  add_network(edit diagram, 5, "server")
  expect lit(diagram, 0).risks.map(trial => trial.cable) == [0, 1, 4]
  expect lit(diagram, 1).risks.map(trial => trial.cable) == [3]
  expect lit(diagram, 2).statuses[5] == :backup
}

test "the overview marks whoever is stranded from any network" {
  var diagram = triangle()
  expect overview(diagram, elect(diagram)).statuses == [:active, :active, :idle, :active]
  diagram.set_cut(0, true)
  survey = overview(diagram, elect(diagram))
  expect survey.statuses == [:cut, :active, :active, :active]
  expect names(diagram, survey.stranded) == "east pump"
}

fn in_order(trials: [Trial]) -> List<Trial> {
  trials.map(trial => Trial { ..trial, failover: model.in_order(trial.failover) })
}

test "a whole survey is what comes of really cutting each cable" (seed: u32) {
  diagram = each(generated(seed))
  expect overview(diagram, elect(diagram)) == model.unlit_survey(diagram)
  for position, network in diagram.networks {
    found = lit(diagram, position)
    rescues = found.rescues.map(rescue => Rescue { ..rescue, backups: rescue.backups.sorted() })
    expect Survey { ..found, risks: in_order(found.risks), rescues }
      == model.lit_survey(diagram, network)
  }
}

test "a device's spare would reach more just when changing to it really does" (seed: u32) {
  diagram = each(generated(seed))
  for position, network in diagram.networks {
    found = lit(diagram, position)
    for at, cable in diagram.cables {
      if found.statuses[at] is not :idle | :passed_over { continue }
      ends = [cable.a.node, cable.b.node]
      device = ends.first_where(node => not diagram.nodes[node].is_switch()) else continue
      var changed = copy diagram
      for other in diagram.cables_at(device) { changed.set_cut(other, other != at) }

      reached = reached_nodes(changed, elect(changed), network)
      expect (found.statuses[at] is :passed_over)
        == ends.any(node => found.stranded[node] and reached[node])
    }
  }
}

test "the generated sites have every status, and cuts that take more than one spare" {
  sites = List.filled_by(500, seed => site(u32(seed)))
  surveys = sites.flat_map(diagram => List.filled_by(3, position => lit(diagram, position)))
  for status in Status.all {
    expect surveys.count(survey => survey.statuses.has(status)) >= 10
  }

  expect surveys.any(survey => survey.rescues.any(rescue => rescue.backups.size > 1))
  expect surveys.any(survey => survey.risks.any(trial => trial.failover.misfits.size > 1))
}

test "the patched sites often have partial backups" {
  surveys = List.filled_by(500, seed => lit(patched_site(u32(seed)), 1))
  expect surveys.count(survey => not survey.partial_backups.is_empty()) >= 50
}
