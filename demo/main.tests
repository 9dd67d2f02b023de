import system { FakeLog, FakeStdout }

test "each nation files the places its own way" {
  var stdout = FakeStdout.new()
  code = with Console = edit stdout, Log = FakeLog.new() { main() }
  expect code == 0
  expect stdout.out.utf8_lossy() == """
    VALDRIA  SKARN    ILMARE
    Ash      Ash      Æsk
    Cyr      Æsk      Ash
    Gate 9   Chasm    Ork
    Gate 10  Cyr      Öl
    Gateby   Gate 9   Lyr
    Holm     Gate 10  Llan
    Chasm    Gateby   Þorn
    Lyr      Holm     Thul
    Llan     Thul     Holm
    Öl       Þorn     Gateby
    Ork      Lyr      Gate 9
    Thul     Llan     Gate 10
    Æsk      Ork      Cyr
    Þorn     Öl       Chasm

    Contradictory rules are refused: line 3, column 8: 'a' was already defined at line 1, column 8

    """
}
