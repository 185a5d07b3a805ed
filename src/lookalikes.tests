// Who is held back after a decline, and who isn't.
import server/scenarios
import ./helpers/client { with_server }
import ./helpers/scene as named { Scene }
import ./state { Details }

test "someone with a declined phone and last name is held back until he's marked" with scenarios {
  with_server(() => {
    var scene = Scene()
    robert = scene.add_declined(Details { name: "Robert Vane", phone: "+44 20 7946 0101" })
    scene.add_declined(Details { name: "Ed Moss", phone: "ext 12" })
    bob = scene.add_named(Details { name: "Bob Vane", phone: "+44 (20) 7946-0101" })
    for other in [
      Details { name: "Cy Dunn", phone: "+44 20 7946 0101" },
      Details { name: "Di Vane", phone: "+44 20 7946 0102" },
      Details { name: "Flo Moss", phone: "ext 12" },
    ] {
      expect scene.standing(scene.add_named(other)) == :offered
    }

    expect scene.standing(bob) == :held_back(robert)
    if each(true, false) {
      expect not scene.becomes_referee(bob)
      return
    }

    scene.mark_namesake(bob, of: robert)
    expect scene.standing(bob) == :offered
    scenarios.start([])
    expect scene.standing(bob) == :offered and scene.becomes_referee(bob)
  })
}

test "a declined address is recognized beside a remark or another address" with scenarios {
  with_server(() => {
    var scene = Scene()
    joanna = scene.add_declined(Details { name: "Joanna Reed", email: "jo@quay.example" })
    for email in [
      "jo@quay.example—work",
      "work–jo@quay.example",
      "jo@quay.example…ask first",
      "jo@quay.example&pa@dock.example",
      "pa@dock.example&jo@quay.example",
      "jo@ quay.example or ring her PA",
    ] {
      expect scene.standing(scene.add_named(Details { name: "Jo Reed", email }))
        == :held_back(joanna)
    }

    for email in ["mary-jo@quay.example", "r&jo@quay.example", "jo@quay.example.uk"] {
      expect scene.standing(scene.add_named(Details { name: "Jo Reed", email })) == :offered
    }
  })
}

test "a remark with an @ in it holds no stranger back" with scenarios {
  with_server(() => {
    var scene = Scene()
    email = "via PA @ head office"
    scene.add_declined(Details { name: "Xan", email })
    expect scene.standing(scene.add_named(Details { name: "Yul", email })) == :offered
  })
}
