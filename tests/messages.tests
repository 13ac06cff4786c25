// The wording of each refusal.
import mixture { AssignmentError, ChangeError, ChangeReason, CheckpointError, SourceError }

test "a refusal says what's wrong" {
  expect "{SourceError.negative_size(0)}" == "source 0 has a negative size"
  expect "{SourceError.negative_weight(1)}" == "source 1 has a negative weight"
  expect "{SourceError.negative_passes(2)}" == "source 2 has a negative number of passes"
  expect "{SourceError.too_long}".contains("more than 9223372036854775807 records")
  expect "{SourceError.repeated_name(2, 1)}" == "source 2 has the same name as source 1"
  expect "{AssignmentError.no_workers}".starts_with("workers must")
  expect "{AssignmentError.no_such_worker}".starts_with("worker must")
  expect "{AssignmentError.empty_batch}".starts_with("global_batch_size must")
  expect "{CheckpointError.damaged}".contains("damaged")
  expect "{CheckpointError.other_version}".contains("another version")
  expect "{CheckpointError.other_mixture}".contains("other sources or another seed")
  expect "{CheckpointError.other_mixture}".contains("earlier changes")
}

test "a refusal of a change says what's wrong" {
  expect "{ChangeError { change: 3, reason: :bad_sources(:negative_weight(1)) }}"
    == "change 3 is refused: source 1 has a negative weight"
  expect "{ChangeReason.wrong_position}".starts_with("its position must")
  expect "{ChangeReason.missing_source(1)}" == "source 1 is missing"
  expect "{ChangeReason.other_size(2)}".starts_with("source 2 has another size")
  expect "{ChangeReason.other_name(0)}".starts_with("source 0 has another name")
}
