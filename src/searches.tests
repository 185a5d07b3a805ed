import server/scenarios
import ./helpers/client { add_search, hire, log_in, with_server }

test "a partner defines a search, and can change it later" with scenarios {
  with_server(() => {
    owner = log_in("owner")
    (search, rae) = (add_search(owner), hire(owner, "rae", "researcher"))
    expect rae.get(search).text_at("sectors.1") == "rail"

    changed = `{"title":"COO","sectors":["air"],"experience":["safety"]}`
    expect rae.put(search, changed).status() == 403
    expect owner.put("/searches/nothing", changed).status() == 404
    expect owner.put(search, changed).status() == 200
    expect rae.get("/searches").text_at("searches.0.title") == "COO"

    for sectors in [`[]`, `["air","Air "]`, `[""]`] {
      expect owner.post("/searches", changed.replace(`["air"]`, sectors)).status() == 400
    }
  })
}
