{
  "nodes": [
    {"name": "nurse-desk", "role": "device", "spot": {"column": 0, "row": 0}},
    {"name": "core-a", "role": {"switch": 4096}, "spot": {"column": 1, "row": 0}},
    {"name": "core-b", "role": {"switch": 8192}, "spot": {"column": 2, "row": 0}},
    {"name": "pacs", "role": "device", "spot": {"column": 3, "row": 0}},
    {"name": "icu", "role": {"switch": 32768}, "spot": {"column": 0, "row": 1}},
    {"name": "wards", "role": {"switch": 32768}, "spot": {"column": 1, "row": 1}},
    {"name": "radiology", "role": {"switch": 32768}, "spot": {"column": 2, "row": 1}},
    {"name": "monitor-1", "role": "device", "spot": {"column": 0, "row": 2}},
    {"name": "monitor-2", "role": "device", "spot": {"column": 1, "row": 2}},
    {"name": "phone-1", "role": "device", "spot": {"column": 2, "row": 2}},
    {"name": "ct-scanner", "role": "device", "spot": {"column": 3, "row": 1}}
  ],
  "cables": [
    {"a": {"node": 1, "number": 1, "allows": "all"}, "b": {"node": 2, "number": 1, "allows": "all"}, "speed": "gigabit_10"},
    {"a": {"node": 1, "number": 2, "allows": "10,30", "label": "riser A"}, "b": {"node": 4, "number": 1, "allows": "10,30", "label": "uplink"}, "speed": "gigabit_1"},
    {"a": {"node": 1, "number": 3, "allows": "10,30", "label": "riser A"}, "b": {"node": 5, "number": 1, "allows": "10,30", "label": "uplink"}, "speed": "gigabit_1"},
    {"a": {"node": 2, "number": 2, "allows": "20,30", "label": "riser B"}, "b": {"node": 6, "number": 1, "allows": "20,30", "label": "uplink"}, "speed": "gigabit_1"},
    {"a": {"node": 4, "number": 2, "allows": "10,30"}, "b": {"node": 5, "number": 2, "allows": "10,30"}, "speed": "gigabit_1"},
    {"a": {"node": 5, "number": 3, "allows": "30"}, "b": {"node": 6, "number": 2, "allows": "20,30"}, "speed": "gigabit_1"},
    {"a": {"node": 1, "number": 4, "allows": "10"}, "b": {"node": 0, "number": 1, "allows": "10"}, "speed": "gigabit_1"},
    {"a": {"node": 2, "number": 3, "allows": "20"}, "b": {"node": 3, "number": 1, "allows": "20"}, "speed": "gigabit_10"},
    {"a": {"node": 4, "number": 3, "allows": "10", "label": "bed 1"}, "b": {"node": 7, "number": 1, "allows": "10"}, "speed": "megabit_100"},
    {"a": {"node": 5, "number": 4, "allows": "10", "label": "bed 14"}, "b": {"node": 8, "number": 1, "allows": "10"}, "speed": "megabit_100"},
    {"a": {"node": 6, "number": 3, "allows": "30"}, "b": {"node": 9, "number": 1, "allows": "30"}, "speed": "megabit_100"},
    {"a": {"node": 6, "number": 4, "allows": "20"}, "b": {"node": 10, "number": 1, "allows": "20"}, "speed": "gigabit_1"}
  ],
  "networks": [
    {"id": 10, "name": "Monitors", "source": 0},
    {"id": 20, "name": "Imaging", "source": 3},
    {"id": 30, "name": "Phones", "source": 1}
  ]
}
