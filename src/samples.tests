// The options of a made-up backup program, which several test files share.
import /reopt { Definition, Option, Outcome, Table }

pub fn backup_options() -> List<Option> {
  [
    Option { names: ["-v", "--verbose"], repeat: :accumulates },
    Option { names: ["-q", "--quiet"], repeat: :last_wins, same_setting_as: "--verbose" },
    Option { names: ["--verify"], repeat: :last_wins },
    Option { names: ["-z"], repeat: :last_wins },
    Option { names: ["-o", "--output"], repeat: :last_wins, takes: :value },
    Option { names: ["-c", "--color", "--colour"], repeat: :last_wins, takes: :optional_value },
    Option { names: ["--no-color"], repeat: :last_wins, same_setting_as: "--color" },
    Option { names: ["-t", "--tag"], repeat: :accumulates, takes: :value },
    Option { names: ["-x", "--exclude"], repeat: :ordered, takes: :value },
    Option { names: ["-i", "--include"], repeat: :ordered, takes: :value },
    Option { names: ["--config"], repeat: :barrier, takes: :value },
  ]
}

// A table of those options, with no later versions.
pub fn sample_table(program: Str = "backup") -> Table {
  Table(Definition { program, options: backup_options() })
}

pub fn long(text: Str) -> Outcome { sample_table().rewrite(text, :long) }
