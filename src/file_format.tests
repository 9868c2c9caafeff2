import ./samples { Sketch, triangle }

test "a diagram reads back as it was" (sketch: Sketch) {
  expect decode(encode(sketch.diagram())) == sketch.diagram()
}

test "a lock is saved with its cable" {
  var diagram = triangle()
  diagram.set_locked(each(0..4), true)
  expect decode(encode(diagram)) == diagram and diagram != triangle()
}

test "the cables of a file from before there were locks aren't locked" {
  older = encode(triangle()).lines().filter(line => not line.contains("is_locked")).join("\n")
  expect decode(older.replace(`"is_cut": false,`, `"is_cut": false`)) == triangle()
  expect not triangle().cables.any(cable => cable.is_locked)
}

test "a file can be written by hand" {
  diagram = decode(`
    {"nodes": [
      {"name": "core", "role": {"switch": 4096}, "spot": {"column": 0, "row": 0}},
      {"name": "pump", "role": "device", "spot": {"column": 0, "row": 1}}
    ],
    "cables": [{"a": {"node": 0, "number": 1, "allows": "20,10"}, "b": {"node": 1, "number": 1, "allows": "all"}}],
    "networks": [{"id": 10, "name": "Pumps", "source": 0}]}
    `)
  expect "{diagram.cables[0].a.allows}" == "10,20" and diagram.cables[0].speed is :gigabit_1
}

test "a file that breaks a rule is refused" {
  (good, bad) = each(
    (`"node": 3`, `"node": 4`),
    (`"source": 1`, `"source": 9`),
    (`"west"`, `"east"`),
    (`"west"`, `"we\u001bst"`),
    (`"number": 2`, `"number": 1`),
    (`"column": 2`, `"column": 100`),
    (`"10,20"`, `"10,5000"`),
    (`"id": 20`, `"id": 10`),
    (`"label"`, `"from_a_newer_version"`),
  )
  expect decode(encode(triangle()).replace(good, bad)) fails Refusal { .. }
}
