import system { FakeLog, FakeStdout }

test "the demo names Ann's relatives" {
  var stdout = FakeStdout.new()
  code = with Console = edit stdout, Log = FakeLog.new() { main() }
  expect code == 0
  expect stdout.out.utf8_lossy().trim() == """
    The best term for each of Ann's relatives:
      Mia: mother
      Bob: elder brother
      Hal: half sibling
      Ken: uncle
      Olga: great-grandparent
      Max: first cousin once removed
      Sue: no relation
    Every path from Ann to Bob:
      elder brother: Ann -parent-> Mia <-parent- Bob
      elder brother: Ann -parent-> Tom <-parent- Bob
    What Bob is to Ann, with each relation once:
      elder brother
        Ann -parent-> Mia <-parent- Bob
        Ann -parent-> Tom <-parent- Bob
    What everyone is to Ann:
      Bob: elder brother
      Hal: half sibling
      Ken: uncle
      Liz: first cousin
      Max: first cousin once removed
      Mia: mother
      Olga: great-grandparent
      Rose: grandparent
      Tom: parent
    All of Ann's cousins:
      Liz: first cousin (degree 1)
      Max: first cousin once removed (degree 1, removed 1)
    """
}

test "the family table names relatives from the other side too" {
  (from, to, term) = each(
    ("Max", "Ann", "first cousin once removed"),
    ("Olga", "Max", "great-great-grandchild"),
    ("Max", "Mia", "great-aunt"),
    ("Ken", "Ann", "niece"),
    ("Bob", "Ann", "sister"),
    ("Hal", "Mia", "step-parent"),
    ("Ken", "Tom", "sibling-in-law"),
  )
  expect Table.parse(family_rules).best(family(), from, to)?.term == term
}
