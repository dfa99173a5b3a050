// Runs behind wrappers, migrated by the table in README.md.
import reopt { Form, Table, TableError }

import ./readme { migrated, readme_table, readme_table_with }

test "a run is rewritten behind any number of wrappers" {
  expect migrated("sudo -nu backup nice -19 ionice -c3 /usr/bin/backup -vo a /srv")
    == :ready("sudo -nu backup nice -19 ionice -c3 /usr/bin/backup --verbose --archive=a /srv")
  expect migrated("time /usr/bin/env -i TZ=UTC nohup backup -o a &")
    == :ready("time /usr/bin/env -i TZ=UTC nohup backup --archive=a &")
}

test "a wrapper's -- ends only its own options" {
  wrappers = "flock -n /run/backup timeout -s KILL -- 1h"
  expect migrated("{wrappers} backup /srv -o a -v -- -o", :canonical)
    == :ready("{wrappers} backup --verbose --archive=a /srv -- -o")
}

test "each listed option is passed, and a wrapper's own words stay as they were typed" {
  wrapper = each(
    "sudo -E -H  -n -u backup --user backup --user= -g -- -EHnubackup A=1 'B=/bin/backup'",
    `env -i -u -v -C/srv/backup -- A= "B=$B"`,
    "nice -0123456789 -n -5 -n5 --adjustment 5 --adjustment=-5",
    "ionice -t -c 2 -tn7",
    "timeout --foreground --preserve-status -k 1 -s9 --signal=INT backup",
    "flock -nsx --nonblock -w 1 -E2 -- -v",
    "flock -",
    "time -p",
    "nohup --",
    "command",
    `"$BIN"/sudo '-u' <user>`,
    `\time`,
    "su\\\ndo \\\n -n",
    "sudo 2>log -u >log backup <in",
  )

  expect migrated("{wrapper} backup -v", each(Form.long, :canonical))
    == :ready("{wrapper} backup --verbose")
}

test "a wrapper stands wherever the program may" {
  place = each("A=1 @", "exec @", "if ! @; then :; fi", ">log @", "(cd /; @ | cat)")
  expect migrated(place.replace("@", "sudo backup -v"))
    == :ready(place.replace("@", "sudo backup --verbose"))
}

test "a line in which no run is reached is refused" {
  text = each(
    "sudo -i backup -o a",
    "command -v backup",
    "sudo -u backup ls -l",
    "ssh host backup -o a",
    "sudo -u",
    "timeout backup -v",
    "my-sudo backup -v",
    "sudo$N backup -v",
    "[[ a || nice backup -v ]]",
    "sudo --us=root backup -v",
    "timeout --foreground=1 5 backup -v",
    "sudo -ni backup -v",
    "sudo -n$X backup -v",
    "sudo --user$X root backup -v",
    "sudo $OPTIONS backup -v",
    "env - backup -v",
    "timeout 5 -s KILL backup -v",
    "env A=1 -i backup -v",
    "nice A=1 backup -v",
  )

  expect migrated(text) == :unchanged(text, :program_not_found("backup"))
}

test "an option or an assignment isn't the program in a folder" {
  text = each(
    "sudo --chdir=/srv/backup ls -v",
    "timeout 5 -k/backup ls -v",
    "time A=/srv/backup ls -v",
    "env a.b=/srv/backup ls -v",
    `env "$NAME=/srv/backup" ls -v`,
  )

  expect migrated(text) == :unchanged(text, :program_not_found("backup"))
  expect migrated("nice /a=b/backup -v") == :ready("nice /a=b/backup --verbose")
}

test "a wrapped run is refused or noted as it would be alone" {
  text = "backup -v; sudo backup --nope"
  expect migrated(text) == :unchanged(text, :unknown_option("--nope"))
  expect migrated("sudo backup [-v]") == :unchanged("sudo backup [-v]", :synopsis("[-v]"))
  expect migrated("sudo backup -v $A")
    == :needs_review("sudo backup --verbose $A", [:may_hide_arguments("$A")])
}

test "a run in a substitution among a wrapper's words is still noted" {
  expect migrated(`sudo -u "$(backup -v)" backup -v`)
    == :needs_review(`sudo -u "$(backup -v)" backup --verbose`, [:not_rewritten(`"$(backup -v)"`)])
}

test "the table's own program is never taken for a wrapper" {
  expect readme_table("nice").migrate("sudo nice -o a nice -v", :long, from: "1")
    == :ready("sudo nice --archive=a nice --verbose")

  options = Table.from_json(`
    {"program": "timeout", "stops_at_positional": true,
     "options": [{"names": ["-s", "--signal"], "repeat": "last_wins", "takes": "value"}]}
    `)
  expect options.rewrite("sudo timeout -s KILL 5 timeout -s INT 1 ls", :long)
    == :ready("sudo timeout --signal=KILL 5 timeout -s INT 1 ls")
}

test "an expansion among a wrapper's words counts as one word" {
  wrapper = each(
    `timeout "$T"`,
    `flock ~/"$(date)"`,
    `sudo -u "$U" --user="$U" -gx"$G" -g"$G"x`,
    `env A="$A" "B=$B"`,
  )

  expect migrated("{wrapper} backup -o a") == :ready("{wrapper} backup --archive=a")
}

test "one that may be several words or none needs review" {
  (place, word) = each(
    ("flock @", "$LOCK"),
    ("flock @", `"$@"`),
    ("flock @", "/run/*.lock"),
    ("sudo -u @ nice", "$(whoami)"),
    ("sudo @", "--user=$U"),
    ("sudo @", "-nux$U"),
    ("sudo @", `-u"$U"`),
    ("nice env @", "A=$A"),
    ("env @", `A={a,b}`),
  )

  wrapper = place.replace("@", word)
  expect migrated("{wrapper} backup -o a")
    == :needs_review("{wrapper} backup --archive=a", [:uncertain_value(word)])
}

test "but only if a run is behind it" {
  expect migrated("backup -v; flock $LOCK sync") == :ready("backup --verbose; flock $LOCK sync")
}

test "a run that isn't reached is noted, also from where a wrapped command's name is due" {
  other = each(
    "sudo $BACKUP -o a",
    "sudo -i backup -o a",
    "sudo $OPTIONS backup -o a",
    `flock $LOCK /usr/bin/time "$BACKUP" $FLAGS`,
    "time -- $BACKUP -o a",
    "time A=1 nice $BACKUP -o a",
    "time A=1 backup -o a",
  )

  expect migrated("backup -v; {other}")
    == :needs_review("backup --verbose; {other}", [:not_rewritten(other)])
  expect migrated("backup; f() \{ sudo $BACKUP -o a; }") is :needs_review(_, [:not_rewritten(_)])
}

test "a wrapper's own expansions aren't taken for a command's name" {
  text = "backup; " + each(
    `timeout "$T" ls -l`,
    "sudo -u $U -n A=$A ls -l",
    "sudo $BIN/cc -o a",
    "sudo $EDITOR notes",
    "time A=$A cc -o a",
    "[[ a && time $N -eq 1 ]]",
  )

  expect migrated(text) == :ready(text)
}

const docker_exec =
  `{"program": "docker exec", "flags": ["-i", "-t"], "values": ["-u"], "operands": 1}`

test "a table may list more wrappers" {
  options = readme_table_with(docker_exec)
  expect options.migrate("sudo docker exec -it -u backup db backup -o a", :long, from: "1")
    == :ready("sudo docker exec -it -u backup db backup --archive=a")
  expect options.rewrite("docker run db backup -v", :long) is :unchanged(_, :program_not_found(_))
}

test "one replaces the built-in of the same name" {
  options =
    readme_table_with(`{"program": "sudo", "flags": ["-i"], "operands": 2, "assignments": true}`)
  expect options.rewrite("sudo -i a b A=1 backup -v", :long)
    == :ready("sudo -i a b A=1 backup --verbose")
  expect options.rewrite("sudo -n a b backup -v", :long) is :unchanged(_, :program_not_found(_))
}

test "exec may be listed too" {
  expect readme_table_with(`{"program": "exec", "values": ["-a"]}`)
      .rewrite("exec -a job backup -v", :long)
    == :ready("exec -a job backup --verbose")
}

test "the longest name that fits is taken" {
  options = readme_table_with(`{"program": "docker"}, ` + docker_exec + `, {"program": "env run"}`)
  wrapper = each("docker", "docker exec db", "env", "env run")
  expect options.rewrite("{wrapper} backup -v", :long) == :ready("{wrapper} backup --verbose")
}

test "a table's wrappers are checked" {
  (wrappers, mistake) = each(
    ("{docker_exec}, {docker_exec}", TableError.duplicate_wrapper("docker exec")),
    (docker_exec + `, {"program": " docker  exec"}`, TableError.duplicate_wrapper("docker exec")),
    (docker_exec.replace("1", "-1"), TableError.negative_operands("docker exec")),
    (docker_exec.replace("docker exec", " "), TableError.unnamed_wrapper),
    (docker_exec.replace("-u", "-user"), TableError.bad_name("-user")),
    (docker_exec.replace("-t", "--"), TableError.bad_name("--")),
    (docker_exec.replace("-t", "-i"), TableError.duplicate_name("-i")),
    (docker_exec.replace("-u", "-i"), TableError.duplicate_name("-i")),
  )

  expect readme_table_with(wrappers) fails TableError(given) and given == mistake
}
