{
  "program": "backup",
  "version": "1",
  "options": [
    {"names": ["-v", "--verbose"], "repeat": "accumulates"},
    {"names": ["-q", "--quiet"], "repeat": "last_wins", "same_setting_as": "--verbose"},
    {"names": ["--verify"], "repeat": "last_wins"},
    {"names": ["-o", "--output"], "repeat": "last_wins", "takes": "value"},
    {"names": ["-r", "--remote"], "repeat": "last_wins", "takes": "value"},
    {"names": ["-x", "--exclude"], "repeat": "ordered", "takes": "value"},
    {"names": ["--tape"], "repeat": "last_wins"}
  ],
  "later_versions": [
    {"name": "2", "changes": [
      {"rename": {"option": "--output", "to": ["-o", "--archive"]}},
      {"add": {"names": ["--host"], "repeat": "last_wins", "takes": "value"}},
      {"add": {"names": ["--port"], "repeat": "last_wins", "takes": "value"}},
      {"split": {"option": "--remote", "separator": ":", "into": [{"option": "--host"}, {"option": "--port"}]}}
    ]},
    {"name": "3", "changes": [
      {"retire": {"option": "--tape", "advice": "name the drive with --archive"}}
    ]}
  ]
}
