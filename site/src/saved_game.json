{
  "night": 8,
  "sightings": [{"resident": "judge", "habit": "drags_after_turns"}],
  "nights": [
    [1, {"broom": null, "is_solved": true, "wronged": ["undertaker", "headmistress"], "sketch": {"pieces": []}, "strikes": []}],
    [2, {"broom": {"column": 0, "row": 0}, "is_solved": true, "wronged": [], "sketch": {"pieces": []}, "strikes": []}],
    [3, {"broom": {"column": 0, "row": 0}, "is_solved": true, "wronged": [], "sketch": {"pieces": []}, "strikes": []}],
    [4, {"broom": {"column": 0, "row": 0}, "is_solved": true, "wronged": [], "sketch": {"pieces": []}, "strikes": []}],
    [5, {"broom": {"column": 0, "row": 0}, "is_solved": true, "wronged": [], "sketch": {"pieces": []}, "strikes": []}],
    [6, {"broom": {"column": 0, "row": 0}, "is_solved": true, "wronged": [], "sketch": {"pieces": []}, "strikes": []}],
    [7, {"broom": {"column": 0, "row": 0}, "is_solved": true, "wronged": ["undertaker"], "sketch": {"pieces": []}, "strikes": []}],
    [8, {"broom": {"column": 0, "row": 0}, "is_solved": false, "wronged": ["dentist"], "sketch": {"pieces": [{"piece": "piano", "corner": {"column": 2, "row": 3}, "is_turned": false}]}, "strikes": [{"part": 0, "resident": "auditor"}]}]
  ]
}
