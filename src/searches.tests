import server/scenarios
import ./helpers/client { add_search, hire, log_in, pages_of_two, search_body, with_server }

test "a partner defines a search, and can change it later" with scenarios {
  with_server(() => {
    owner = log_in("owner")
    (search, rae) = (add_search(owner), hire(owner, "rae", "researcher"))
    expect rae.get(search).text_at("sectors.1") == "rail"

    changed = `{"title":"COO","sectors":["air"],"experience":["safety"]}`
    expect rae.put(search, changed).status() == 403
    expect owner.put("/searches/nothing", changed).status() == 404
    expect owner.put(search, changed).status() == 200
    expect rae.get("/searches").text_at("searches.0.title") == "COO"

    for sectors in [`[]`, `["air","Air "]`, `[""]`] {
      expect owner.post("/searches", changed.replace(`["air"]`, sectors)).status() == 400
    }
  })
}

test "a search can have 20 sectors, and no more" with scenarios {
  (size, status) = each((20, 201), (21, 400))
  with_server(() => {
    body = search_body(List.filled_by(size, at => "sector {at}"), ["listing"])
    expect log_in("owner").post("/searches", body).status() == status
  })
}

test "searches are listed a page at a time, oldest first" with scenarios {
  with_server(() => {
    owner = log_in("owner")
    paths = List.filled_by(3, _ => add_search(owner))
    expect pages_of_two(owner, "/searches", "searches") == [paths[..2], paths[2..]]
  })
}
