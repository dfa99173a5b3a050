// A program that uses the package. It brings some jobs that were saved for version 1 of a backup
// program up to the latest version in backup.json.
import reopt

const table_json: [u8] = embed "backup.json"

const saved_jobs: List<Text> = [
  `backup -vvo 'Monday night.tar' -x '*.tmp' /srv -- -odd-name`,
  `cd /srv && backup --out=a.tar -r vault:2222 -o "$DAY.tar" . >>log 2>&1`,
  `backup --tape -q /home`,
  `backup --ver /etc`,
]

fn main() {
  options = reopt.Table.from_json(table_json)
  for job in saved_jobs {
    Console.print("saved:     {job}")
    match options.migrate(job, :long, from: "1") {
      :ready(line) => Console.print("ready:     {line}")
      :needs_review(line, notes) => {
        Console.print("review:    {line}")
        for note in notes { Console.print("           {note}") }
      }
      :unchanged(_, reason) => Console.print("unchanged: {reason}")
    }
  }
}
