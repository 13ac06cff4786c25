import system { FakeLog, FakeStdout }

const expected = """
  web runs out after 56 of 64 draws
  book runs out after 46 of 64 draws
  code runs out after 64 of 64 draws
  With 4 workers:
    book6 web16 | code0 web11 | book7 web22 | book1 web0
    book3 web2 | web21 code2 | web12 book0 | web29 book4
    code1 web28 | code1 web3 | book2 web14 | book5 web20
  Resumed from 24 bytes, with 3 workers:
    web6 book7 | book5 code2 web13 | web27 book6 web25
    web24 code0 | web7 book4 web19 | web17 book1 book3
    code2 web8 | book2 web18 web10 | book0 web9 code1
    web15 web4 | code0 web26 web1 | code0 web23 web5
    code2 code1 | code1 code2 code0 | code0 code1 code2
  """

test "the second team finishes what the first began" {
  var stdout = FakeStdout.new()
  code = with Console = edit stdout, Log = FakeLog.new() { main() }
  expect code == 0
  expect stdout.out.utf8_lossy() == expected + "\n"
}

test "a team is stopped if one of its workers is somewhere else" {
  var team = start_team(Mixture.new(sources, 1), 3, none)
  _ = team[each(0..3)].next()
  expect check_team(team) fails TeamDisagrees {}
}
