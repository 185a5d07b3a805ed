// Who is held back after a decline, and who isn't.
import server/scenarios
import ./client { with_server }
import ./named { Scene }
import ./state { Details }

test "someone with a declined phone and last name is held back until he's marked" with scenarios {
  with_server(() => {
    scene = Scene()
    robert = scene.declined(Details { name: "Robert Vane", phone: "+44 20 7946 0101" })
    scene.declined(Details { name: "Ed Moss", phone: "ext 12" })
    bob = scene.named(Details { name: "Bob Vane", phone: "+44 (20) 7946-0101" })
    for other in [
      Details { name: "Cy Dunn", phone: "+44 20 7946 0101" },
      Details { name: "Di Vane", phone: "+44 20 7946 0102" },
      Details { name: "Flo Moss", phone: "ext 12" },
    ] {
      expect scene.standing(scene.named(other)) == :offered
    }

    expect scene.standing(bob) == :held_back(robert)
    if each(true, false) {
      expect not scene.becomes_referee(bob)
      return
    }

    scene.mark_namesake(bob, of: robert)
    expect scene.standing(bob) == :offered
    scenarios.start([])
    expect scene.standing(bob) == :offered and scene.becomes_referee(bob)
  })
}
