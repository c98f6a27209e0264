fn people(names: Str) -> List<Person> { names.words().map(name => Person { id: name, name }) }

test "the sides alternate, and only the host is seated at first" {
  pairs = Match("cy", people("ann cy"), people("bo di"), 4)
  expect pairs.seats.map(seat => seat.person().name) == ["ann", "bo", "cy", "di"]
  expect pairs.seats.map(seat => seat is :taken(_)) == [false, false, true, false]
}

test "a match needs equal sides of one to three different people, who include the host" {
  expect Match("ann", people("ann cy"), people("bo"), 4) fails :uneven_sides
  expect Match("ann", [], [], 4) fails :uneven_sides
  expect Match("a", people("a b c d"), people("e f g h"), 4) fails :uneven_sides
  expect Match("ann", people("ann"), people("ann"), 4) fails :named_twice
  expect Match("ann", people("bo"), people("cy"), 4) fails :host_not_named
}

test "play begins once everyone has accepted" {
  var pairs = Match("ann", people("ann cy"), people("bo di"), 4)
  for name in ["bo", "di", "cy"] {
    expect pairs.stage() == :inviting
    pairs.accept(name)
  }

  expect pairs.stage() == :playing
  expect pairs.accept(each("bo", "eve")) fails :not_invited
}
