import system { FakeLog, FakeStdout }

test "the demo prints its words" {
  var stdout = FakeStdout.new()
  code = with Console = edit stdout, Log = FakeLog.new() { main() }
  expect code == 0
  expect stdout.out.utf8_lossy() == """
    Indonesian
      tulis + meN- + -kan: menuliskan
      tulis + meN- + -an: refused, as the combination of meN- and -an is forbidden
      keberhasilan: hasil + ber- + ke-an
      mengukur: kukur + meN-, or ukur + meN-
      beruang: beruang, or ruang + ber-, or uang + ber-
      mengunduh: unknown
      search terms: tulis hasil diunduh
    Tagalog
      sulat + -um- + CV-: sumusulat
      isinulat: sulat + -in- + i-
      nagtatrabaho: trabaho + CV- + nag-
      mamimili: bili + maN-CV-, or pili + maN-CV-
    With a dictionary
      mengukur: ukur
      bibilhin: bili

    """
}
