import server/scenarios
import ./samples { stroll }
import ./scenes { pages, share, share_short, sign_up, upload_run, with_server }

with scenarios

test "every list takes a limit of 1 to 200" {
  with_server(() => {
    ann = sign_up("ann")
    level = "/levels/{share(ann, stroll)}"
    for list in ["/levels", "/me/levels", "{level}/runs", "{level}/ranking"] {
      statuses = [0, 1, 200, 201].map(limit => ann.get("{list}?limit={limit}").status())
      expect statuses == [400, 200, 200, 400]
    }
  })
}

test "a page has 50 items, unless up to 200 are asked for" {
  with_server(() => {
    ann = sign_up("ann")
    level = share(ann, stroll)
    for frames in 1..=201 { _ = upload_run(ann, level, "L{frames}") }

    runs = "/levels/{level}/runs"
    expect ann.get(runs).int_at("runs.size") == 50
    expect pages(ann, "{runs}?limit=200").map(page => page.int_at("runs.size")) == [200, 1]
  })
}

test "a made-up `from` gives the first page" {
  with_server(() => {
    ann = sign_up("ann")
    level = "/levels/{share_short(ann)}"
    for list in ["/levels", "/me/levels", "{level}/runs", "{level}/ranking"] {
      reply = ann.get("{list}?from=nonsense")
      expect reply.status() == 200 and reply.body == ann.get(list).body
    }
  })
}
