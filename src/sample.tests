import server/scenarios
import ./helpers/client { log_in, with_server }

test "the sample has a covered sector, a circle and a sector that's still to be explored"
    with scenarios {
  with_server(() => {
    owner = log_in("owner")
    search = "/searches/{owner.post("/sample", "").text_at("id")}"
    expect owner.post("/sample", "").status() == 409

    report = owner.get("{search}/coverage")
    expect report.text_at("sectors.0.status") == "well_covered"
    expect report.json_at("sectors.1.shortfalls")
      == `["few_sources","single_chain","little_overlap"]`
    expect report.text_at("sectors.2.status") == "unexplored"

    next = owner.get("{search}/next?limit=20")
    names = List.filled_by(4, at => next.text_at("calls.{at}.source.name"))
    expect names == ["Jory Lindqvale", "Maeve Sorrelby", "Bastian Elderkin", "Noor Haverbrook"]
    expect next.json_at("needs_new_sources") == `["rail freight"]`

    listed = owner.get("{search}/candidates")
    expect listed.text_at("candidates.0.person.name") == "Oona Thistlewood"
    expect not listed.contains("Hugo")
  })
}
