// What equal tokens tell a team. These follow from the claim on `Reader.token`.
part of mixture

// Whether two readers differ in nothing but their workers' numbers, and in whether their changes
// give a seed that's in force already.
pub spec fn agree(a: Reader, b: Reader) -> Bool {
  a.mixture.seed == b.mixture.seed
    and are_same_but_for_names(a.mixture.plan, b.mixture.plan, a.mixture.seed)
    and have_same_lists(a.mixture.plan, b.mixture.plan)
    and a.assignment.workers == b.assignment.workers
    and a.assignment.global_batch_size == b.assignment.global_batch_size
    and a.position == b.position
}

// Whether two different inputs get the same hash, for these readers' tokens or for their plans.
pub spec fn tokens_collide(a: Reader, b: Reader) -> Bool {
  (a.team_settings() != b.team_settings()
      and xxh.xxh64_spec(a.team_settings(), 0) == xxh.xxh64_spec(b.team_settings(), 0))
    or collide(a.mixture.plan, a.mixture.seed, b.mixture.plan, b.mixture.seed, true)
}

pub proof fn readers_that_agree_have_one_token(a: Reader, b: Reader) {
  require agree(a, b)
  claim a.token() == b.token()

  fingerprint_is_of_plan(a.mixture, a.mixture.plan.size - 1)
  fingerprint_is_of_plan(b.mixture, b.mixture.plan.size - 1)
  same_plans_hash_alike(a.mixture.plan, b.mixture.plan, a.mixture.seed)
}

pub proof fn only_a_collision_fools_a_team(a: Reader, b: Reader) {
  require a.token() == b.token()
  claim agree(a, b) or tokens_collide(a, b)

  if a.team_settings() == b.team_settings() {
    fingerprint_is_of_plan(a.mixture, a.mixture.plan.size - 1)
    fingerprint_is_of_plan(b.mixture, b.mixture.plan.size - 1)
    hashes_say_everything(a.mixture.plan, a.mixture.seed, b.mixture.plan, b.mixture.seed, true)
  }
}

// Short of that, workers with equal tokens have one stream, take the same steps through it, and
// give each draw of a step the same owner, who is the one that `Reader.next` deals it to.
pub proof fn equal_tokens_divide_one_stream(a: Reader, b: Reader, draw: Draw) {
  require a.token() == b.token(), not tokens_collide(a, b)
  claim a.position == b.position and a.mixture.size() == b.mixture.size()
  claim a.assignment.global_batch_size == b.assignment.global_batch_size
  claim a.assignment.workers == b.assignment.workers
  claim if a.mixture.has(draw) {
    b.mixture.has(draw) and b.mixture.position_of(draw) == a.mixture.position_of(draw)
  }

  only_a_collision_fools_a_team(a, b)
  names_change_no_forecast(a.mixture, b.mixture)
  if a.mixture.has(draw) { it_can_be_made_again(a.mixture, b.mixture, draw) }
}
