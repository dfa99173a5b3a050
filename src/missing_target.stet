// Refuses a line that has a redirection with no target. split_commands can't, since the > of
// backup <my file> has none either, and only the program's options can show that the placeholder is
// the reason to give.
import ./catalog { Catalog }
import ./finder { Command }
import ./reading { read_arguments }
import ./report { Refusal }
import ./syntax { is_bad_name }

// Whether one of the commands has a redirection with no target, outside any script.
pub fn lacks_target(commands: [Command]) -> Bool {
  commands.any(command => command.tokens.any(token => {
    token.content is :redirection(redirection) and not redirection.has_target
  }))
}

// The commands are those of a line or a script, which was written for the `known` options.
pub fn refuse_missing_target(commands: [Command], known: Catalog, stops_at_positional: Bool) {
  claim if lacks_target(commands) { fails }
  claim every Catalog.resolve(_, _) failed reason {
    fails given and given == reason and is_bad_name(reason)
  }

  for command in commands {
    (:script(_, script) | :broken_script(script)) = command.destination else continue

    // A script that can't be read is left alone. Any other reason is the whole line's.
    refuse_missing_target(script, known, stops_at_positional) catch :unclosed(_)
      | :unsupported_shell(_) {}
  }

  if not lacks_target(commands) { return }

  // The reader refuses a placeholder that's among a run's options, or else an earlier problem.
  for command in commands {
    :program(start) = command.destination else continue
    arguments = command.tokens[start..]
    if arguments.any(token => token.content.unclear_placeholder() is not none) {
      _ = read_arguments(arguments, known, stops_at_positional)
    }
  }

  fail Refusal.unsupported_shell("a redirection with no target")
}
