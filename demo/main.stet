// A small job that's stopped after three steps with four workers, and is finished by three. A real
// job would run each worker in its own process, and keep the checkpoint in a file.
import mixture { Assignment, Mixture, Reader, Source }

const sources: List<Source> = [
  Source { name: "web", size: 30, weight: 3 },
  Source { name: "book", size: 8, weight: 2, passes: 2 },
  Source { name: "code", size: 3, weight: 1, passes: 6 },
]

data TeamDisagrees {}

// Makes each worker's reader, and resumes it if the job has a checkpoint.
fn start_team(blend: Mixture, workers: Int, saved: List<u8>?) -> List<Reader> {
  team = List.filled_by(workers, worker => {
    var reader = blend.reader(Assignment { worker, workers, global_batch_size: 8 })
    if saved is some(checkpoint) { reader.restore(checkpoint) }
    reader
  })

  check_team(team)
  team
}

// Workers that disagree would repeat some records and miss others. In a real job, they'd send each
// other their tokens.
fn check_team(team: [Reader]) {
  if team.any(reader => reader.token() != team[0].token()) { fail TeamDisagrees {} }
}

// Prints each worker's batch. Returns the step's checkpoint, or none at the end of the stream.
fn take_step(edit team: [Reader]) -> List<u8>? {
  var shares = List<Text>(), checkpoint: List<u8>? = none
  for edit reader in team {
    batch = try reader.next()
    shares.push(batch.draws.map(draw => "{sources[draw.source].name}{draw.record}").join(" "))
    checkpoint = batch.checkpoint
  }

  Console.print("  {shares.join(" | ")}")
  checkpoint
}

fn main() {
  blend = Mixture.new(sources, seed: 2027)
  for source, end in blend.forecast() {
    Console.print("{sources[source].name} runs out after {end} of {blend.size()} draws")
  }

  Console.print("With 4 workers:")
  var first_team = start_team(blend, 4, none), saved = first_team[0].checkpoint()
  for _ in 0..3 { saved = take_step(edit first_team) else break }

  Console.print("Resumed from {saved.size} bytes, with 3 workers:")
  var second_team = start_team(blend, 3, saved)
  while take_step(edit second_team) is not none {}
}
