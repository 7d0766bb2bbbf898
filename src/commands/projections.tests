// The projected calendar, which is a guide and settles nothing.
import server/scenarios
import ../main {
  announce_syaaban, given, load_events, load_projection, no_changes, output_of,
  start_book_with_raya, usual_events, usual_projection, with_tool, write_projection,
}

test "a projection is shown, but settles nothing" with scenarios {
  with_tool(() => {
    load_events(usual_events)
    expect output_of("project projection.csv").contains(
      "- First tarawih (evening of 1 Ramadan 1448)\n"
        + "  Not final: no dates until an announcement is recorded.\n"
        + "  Projected for Sun 2027-02-07.\n"
    )

    announce_syaaban()
    expect output_of("months") == """
      Month         State      First day                         Projected
      Syaaban 1448  final      Sat 2027-01-09                    Sat 2027-01-09
      Ramadan 1448  not final  Sun 2027-02-07 or Mon 2027-02-08  Mon 2027-02-08
      Syawal 1448   not final  Mon 2027-03-08 to Wed 2027-03-10  Wed 2027-03-10

      """
  })
}

test "the committee may differ from the projection" with scenarios {
  with_tool(() => {
    load_events(usual_events)
    load_projection(usual_projection)
    output = output_of("announce Ramadan-1448 2027-02-07")
    expect output.contains("at sunset on Sat 2027-02-06.\n  The projection had Mon 2027-02-08.\n")
    expect output.contains("  Final: the evening of Sat 2027-02-06.\n  Prepare")
    expect output.contains(
      "  Not final: Mon 2027-03-08 or Tue 2027-03-09.\n"
        + "  Projected for Wed 2027-03-10, which is ruled out.\n"
    )
  })
}

test "a projection that's loaded late points out a start that it disagrees with" with scenarios {
  changed = """
    Changed notices:
    - Start of Ramadan 1448
      Final: Sun 2027-02-07, beginning at sunset on Sat 2027-02-06.
      The projection had Mon 2027-02-08.
    - Raya (1 Syawal 1448)
      Not final: Mon 2027-03-08 or Tue 2027-03-09.
      Projected for Tue 2027-03-09.

    """

  with_tool(() => {
    load_projection(["Rejab 1448,2026-12-11"])
    given("announce Rejab-1448 2026-12-10")
    start_book_with_raya()
    given("announce Ramadan-1448 2027-02-07")
    write_projection([
      "Rejab 1448,2026-12-11",
      "Syaaban 1448,2027-01-09",
      "Ramadan 1448,2027-02-08",
      "Syawal 1448,2027-03-09",
    ])
    expect output_of("project projection.csv --today 2027-02-10") == """
      {changed}
      Next observation: the evening of Sun 2027-03-07, for Syawal 1448.

      Preparations due: none.

      Bookings that must hold two or more dates:
      - Raya (1 Syawal 1448)
        Hold 2 days: Mon 2027-03-08 and Tue 2027-03-09.

      """
    expect output_of("project projection.csv").starts_with(no_changes)
    expect output_of("changes") == "From the projection.\n\n{changed}"
  })
}
