// A small job that's stopped after three steps with four workers, and is finished by three. A real
// job would run each worker in its own process, and keep the checkpoint in a file.
import mixture { Assignment, Mixture, Reader, Source }

const names = ["web", "book", "code"]

const sources = [
  Source { size: 30, weight: 3 },
  Source { size: 8, weight: 2, passes: 2 },
  Source { size: 3, weight: 1, passes: 6 },
]

fn join_team(blend: Mixture, workers: Int) -> List<Reader> {
  List.filled_by(workers, worker => {
    blend.reader(Assignment { worker, workers, global_batch_size: 8 })
  })
}

// Prints each worker's batch. Returns the step's checkpoint, or none at the end of the stream.
fn take_step(edit team: [Reader]) -> List<u8>? {
  var shares = List<Text>(), checkpoint: List<u8>? = none
  for edit reader in team {
    batch = try reader.next()
    shares.push(batch.draws.map(draw => "{names[draw.source]}{draw.record}").join(" "))
    checkpoint = batch.checkpoint
  }

  Console.print("  {shares.join(" | ")}")
  checkpoint
}

fn main() {
  blend = Mixture.new(sources, seed: 2027)
  for source, end in blend.forecast() {
    Console.print("{names[source]} runs out after {end} of {blend.size()} draws")
  }

  Console.print("With 4 workers:")
  var first_team = join_team(blend, 4), saved = first_team[0].checkpoint()
  for _ in 0..3 { saved = take_step(edit first_team) else break }

  Console.print("Resumed from {saved.size} bytes, with 3 workers:")
  var second_team = join_team(blend, 3)
  for edit reader in second_team { reader.restore(saved) }
  while take_step(edit second_team) is not none {}
}
